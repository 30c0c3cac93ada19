// Numbers and endings, as the player reads them.
import ./book
import ./cast { Member }
import ./holds { Course }
import ./piece { Ending }

pub const congratulations = "Congratulations on all {book.size} laps!"

// A gap as a number of beats, such as 0.25.
pub fn beats(gap: Int) -> Text {
  hundredths = (gap.abs() + 5) / 10
  sign = if gap < 0 and hundredths > 0 { "-" } else { "" }
  "{sign}{hundredths / 100}.{(hundredths % 100).zero_pad(2)}"
}

test beats {
  0     => "0.00"
  -4    => "0.00"
  667   => "0.67"
  996   => "1.00"
  -1250 => "-1.25"
}

pub fn seconds(ms: Int) -> Text { "{(ms + 500) / 1000} s" }

// The claps that have counted toward the hold at `index`, such as ● ● ○ ○. A long hold has no room
// for the spaces.
pub fn tally(course: Course, index: Size) -> Text {
  held = course.claps_held(index)
  marks =
    List.filled_by(course.holds[index].claps, clap => Text(if clap < held { "●" } else { "○" }))
  marks.join(if marks.size > 4 { "" } else { " " })
}

pub fn verdict(ending: Ending, member: Member) -> Text {
  match ending {
    :lapped => "You lapped {member.title}!"
    :left_behind => "{member.title} carried on without you."
    :ran_away => "You ran too far ahead of {member.title}."
    :lurched => "You lurched, and lost to {member.title}."
    :stopped => "You stopped before lapping {member.title}."
  }
}
