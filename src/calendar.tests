// A day of March 2027, which begins on a Monday. Other modules' tests use these too.
pub fn march(day: Int) -> Date { Date.of(2027, 3, day) else panic("March has that day") }

pub fn weekdays(count: Size) -> List<Date> {
  List.filled_by(count, i => march(1 + i / 5 * 7 + i % 5))
}

expect [5, 6, 7, 8].map(day => Kind.of(march(day))) == [:weekday, :saturday, :sunday, :weekday]
