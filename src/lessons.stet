// What the game teaches, in order.
import ./puzzle { Kind, Topic }

pub data Lesson { kind: Kind, denominators: List<Int> }

// A perfect round moves on to the next lesson. After the last, they come in any order.
pub const lessons: List<Lesson> = [
  Lesson { kind: :simple, denominators: [2, 3, 5] },
  Lesson { kind: :simple, denominators: [4, 6, 10] },
  Lesson { kind: :simple, denominators: [8, 9, 12] },
  Lesson { kind: :decimal, denominators: [2, 4, 5, 10] },
  Lesson { kind: :spot_decimal, denominators: [3, 6, 9] },
  Lesson { kind: :unreduced, denominators: [2, 3, 4, 5, 6, 10] },
  Lesson { kind: :spot_decimal, denominators: [2, 4, 5, 8, 12] },
  Lesson { kind: :mixed, denominators: [2, 3, 4, 5, 6, 8, 12] },
  Lesson { kind: :spot_any, denominators: [7, 11, 14] },
  Lesson { kind: :simple, denominators: [12, 15, 16, 18, 20] },
  Lesson { kind: :improper, denominators: [2, 3, 4, 5, 6, 8, 10] },
  Lesson { kind: :spot_any, denominators: [3, 4, 5, 13, 15, 18, 21, 22] },
  Lesson { kind: :decimal, denominators: [8, 20, 25, 40, 50, 100, 200] },
  Lesson { kind: :spot_decimal, denominators: [7, 11, 12, 15, 16, 20, 25, 40] },
  Lesson { kind: :simple, denominators: [24, 25, 30, 36, 45, 60] },
]

pub const lesson_count = lessons.size

// Whether this topic is in the current lesson or an earlier one.
pub fn is_taught_by(topic: Topic, lessons_passed: Size) -> Bool {
  lessons.first_items(lessons_passed + 1)
    .any(lesson => lesson.kind == topic.kind and lesson.denominators.has(topic.denominator))
}
