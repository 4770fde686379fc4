# Change for the Pay Stations

An HTTP service that derives the coins inside parking pay stations, and plans their refills.
