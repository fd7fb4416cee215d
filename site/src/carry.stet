// A piece that's being dragged in the editor. Nothing changes until it's put down, so it can be
// carried over the others.
import ./drafts
import ./editor
import ./rules/edits { carried }
import ./rules/piece { Piece }
import ./rules/vector { Vector }

// `from` is the spot that was pressed, and `to` is none until the pointer has left it.
pub type Carry { pub readonly piece: Piece, from: Vector, pub to: Vector? = none, version: Int }

pub fn pick_up(piece: Piece, spot: Vector) -> Carry {
  editor.choose(piece)
  Carry { piece, from: spot, version: drafts.version }
}

// A drag is of the chosen piece, in the layout where it was pressed, so a change to either calls it
// off, even if that's put back.
pub fn Carry.is_called_off(self) -> Bool { @version != drafts.version }

// The piece, at the place where it would be put down.
pub fn Carry.landing(self) -> Piece? { carried(@piece, (try @to) - @from) }

// The look at what's saved comes first, since it may call the drag off.
pub fn Carry.put_down(self) {
  landing = @landing() else return
  draft = drafts.newest() else return
  if not @is_called_off() { editor.replace_piece(draft, @piece, landing) }
}
