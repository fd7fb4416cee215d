import ../helpers { course_of, fullest_pieces }
import ./cut { Cut }
import ./piece { Toy, lettuce_at, pot_at, tortoise_at }
import ./styles { hairdo_of, uncombed }
import ./tortoise { tuft_count }

const turtles = "🐢".repeat(30)

// A number takes the most room from 256 up, or from 24 up if it can't reach that.
test "the longest link that there can be adds under 1,500 characters" {
  hairdo = List.filled(tuft_count, Cut { bearing: 359, slant: 45 })
  pieces = fullest_pieces(hairdo).map(piece => {
    kind = if piece.toy() is some(toy) { :tortoise(Toy { ..toy, facing: 345 }) } else { piece.kind }
    Piece { x: 900, y: 500, kind }
  })

  expect "#{written(Shared { title: turtles, pieces })}".size < 1500
}

test "with any hairdos, the fullest course's link is short and opens as that course" (
  cuts: [Cut; 12],
) {
  course = course_of(fullest_pieces(List.filled_by(tuft_count, i => cuts[i])), name: turtles)
  expect link_to(course).size < 1499 and course_in(link_to(course)) == course
}

test "a link that's cut short, or has a character changed, is known for a link but doesn't open" {
  link = link_to(course_of(fullest_pieces(hairdo_of(:forward, :spin_left, :still)), name: turtles))
  for kept in 1..link.size {
    expect is_course_link(link[..kept]) and course_in(link[..kept]) is none
    slip = if link[kept] == 'A' { "B" } else { "A" }
    expect course_in(link[..kept] + slip + link[kept + 1..]) is none
  }

  expect not is_course_link("") and not is_course_link("top")
}

test "a well-made link to a course that breaks a rule doesn't open" {
  pieces: List<Piece> = [tortoise_at(:mabel, 260, 300), lettuce_at(680, 300)]
  expect course_in(written(Shared { title: "My course", pieces: pieces.reversed() })) == Course()
  expect course_in(written(Shared { title: "A", pieces: pieces + [pot_at(260, 300, 40)] })) is none
  for title in ["", turtles + "!"] { expect course_in(written(Shared { title, pieces })) is none }
}

test "no link makes the reader panic" (text: Text, shared: Shared) {
  _ = course_in(prefix + text)
  _ = course_in(written(shared))
}

test "a link that has been sent goes on opening" {
  course = course_of(
    [
      tortoise_at(:mabel, 260, 300),
      tortoise_at(
        :otto,
        200,
        450,
        facing: 345,
        part: :on_loan(hairdo_of(:forward, :spin_left, :backward)),
      ),
      tortoise_at(:grandpa, 480, 150, part: :asleep(uncombed())),
      pot_at(470, 370, 40),
      lettuce_at(680, 300),
    ],
    name: "Pip & Fig's #1 100% 🐢",
  )

  sent = [
    "course=ibke94JsLd8wWBhQaXAgJiBGaWcncyAjMSAxMDAlIPCfkKKlA1A7i634ssFFd4MqLGxKH9vAxlLAoDMAGQQ",
    "BGSwBwUV3gyosbEof28ALMMHIuawDFzTFteC1GLQAGCgYtAAYKBi0ABgoGLQAGCgYRQEYHhhvARgeGSMBARgeGPkBG",
    "B4AAhgoAAIYKAACGCgAAhgoGVkBGMgZwgHBRXeDKixsSh_bwIr8wcverAMXNMW14LUYtAAAGLQAABi0AAAYtAAAGLQ",
    "AABi0AAAYtAAAGLQAABi0AAAYtAAAGLQAABi0AAAAGeABGJbBLzMYKBnWARlyAcBV4xmoAhksAQ",
  ].join("")
  expect course_in(sent) == course
}
