expect ["7:40", "07:40:00", "7:40 AM"].all(cell => read_departure(cell) == 460)
expect read_departure("12:05am") == 5 and read_departure("12:05:00 PM") == 725
expect read_departure("25:10") == 1510

expect ["", "740", "7:4", "7:60", "48:00", "13:00 pm", "-1:00", "7:40:"].all(
  cell => read_departure(cell) is none
)

expect read_riders("") == 0 and read_riders("999") == 999
expect ["-1", "2.5", "1000", "x", "99999999999999999999"].all(cell => read_riders(cell) is none)

expect ["sure", "High"].all(cell => read_certainty(cell) == :sure)
expect ["fair", "Medium", ""].all(cell => read_certainty(cell) == :fair)
expect ["guess", "Low"].all(cell => read_certainty(cell) == :guess)
