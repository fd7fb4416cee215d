// A course of the player's own.
import ./piece { lettuce_at, tortoise_at }
import ./plan { Plan }

pub const longest_name = 30
pub type Name = Text where 1 <= it.char_count() <= longest_name

pub data Course { name: Name, plan: Plan }

// Tells a saved course from every other, including those that have been deleted.
pub type CourseId = Text

pub fn Course.new() -> Course {
  plan = Plan.of([tortoise_at(:mabel, 260, 300), lettuce_at(680, 300)]) catch _ {
    panic("the first layout keeps the rules")
  }

  Course { name: "My course", plan }
}
