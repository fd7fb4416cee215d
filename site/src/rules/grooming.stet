// What the comb, the scissors and a fresh tuft do to a hairdo.
import ./contact { Slant }
import ./cut { Bearing, Cut, Length, bearing_of }
import ./tortoise { Hairdo, roots, tuft_count }
import ./vector { Vector }

pub type Tool = comb | trim | regrow

// A tool catches the tufts whose roots it passes this close to.
pub table tool_reach(tool: Tool) -> F64 {
  :comb => 11.5
  else  => 8.0
}

// The comb has to travel this far to show which way it's going.
const shortest_comb = 5.0

// A hand wavers, so the comb rounds its direction to this many degrees.
const comb_notch = 15

table shorter(length: Length) -> Length {
  :long => :medium
  else  => :short
}

// What a tool leaves of one tuft. Only the comb heeds `bearing` and `slant`.
pub fn groomed(cut: Cut, tool: Tool, bearing: Bearing, slant: Slant) -> Cut {
  claim if tool == :comb { result == Cut { length: cut.length, bearing, slant } }
  claim if tool != :comb { result.bearing == cut.bearing and result.slant == cut.slant }

  // Scissors never make a tuft longer, nor cut it away.
  claim if tool == :trim {
    Int(result.length) == min(Int(cut.length) + 1, Int(Length.short))
  }

  claim if tool == :regrow { result.length == :long }

  match tool {
    :comb => Cut { ..cut, bearing, slant }
    :trim => Cut { ..cut, length: shorter(cut.length) }
    :regrow => Cut { ..cut, length: :long }
  }
}

// One drag of a tool across a belly. Its spots are in the body's frame.
pub type Stroke {
  tool: Tool,
  slant: Slant,
  at: Vector,
  // The scissors snip a tuft once in a stroke, however long they linger on it.
  is_done: [Bool; tuft_count] = [false; tuft_count],
}

pub fn Stroke.new(tool: Tool, slant: Slant, at: Vector) -> Stroke { Stroke { tool, slant, at } }

// Carries the tool on to `spot`, and returns the hairdo that it leaves.
pub fn Stroke.move_to(edit self, spot: Vector, hairdo: Hairdo) -> Hairdo {
  claim @tool == old @tool and @slant == old @slant

  // It leaves each tuft alone, or does to it just what the tool does.
  claim every i, cut in result {
    cut == hairdo[i] or cut == groomed(hairdo[i], @tool, cut.bearing, @slant)
  }

  // One stroke of the scissors never snips the same tuft twice.
  claim if @tool == :trim {
    every i, cut in result {
      if (old @is_done)[i] {
        cut == hairdo[i] and @is_done[i]
      } else {
        cut == hairdo[i] or @is_done[i]
      }
    }
  }

  if @tool == :comb and (spot - @at).length() < shortest_comb { return hairdo }
  from = replace(edit @at, spot)
  bearing = (bearing_of(spot - from) + comb_notch / 2) / comb_notch * comb_notch % 360

  var cuts: List<Cut> = hairdo
  for i, root in roots {
    if @is_done[i] or distance_to_path(root, from, spot) > tool_reach(@tool) { continue }
    cuts[i] = groomed(cuts[i], @tool, bearing, @slant)
    @is_done[i] = @tool != :comb
  }

  cuts
}

fn distance_to_path(spot: Vector, from: Vector, to: Vector) -> F64 {
  path = to - from
  share = if path == Vector {} { 0.0 } else { (spot - from).dot(path) / path.dot(path) }
  (spot - (from + path * share.clamp(0.0, 1.0))).length()
}
