// Scripts a console whose output comes in pieces, at generated times.
import exec { ScriptStep }

pub type PieceSize = Int where 1 <= it <= 12
pub type Pause = none_at_all | brief | long
pub data Piece { size: PieceSize, pause: Pause }
pub type Pieces = List<Piece> where it.size <= 8

// Each piece follows a pause, and what's left after the last one comes at once. All of it takes
// less than 5 s.
pub fn in_pieces(output: Str, pieces: Pieces) -> List<ScriptStep> {
  var steps = List<ScriptStep>(), at = 0
  for piece in pieces {
    if at == output.size { break }
    end = min(at + piece.size, output.size)
    if piece.pause is :brief { steps.push(:sleep(1ms)) }
    if piece.pause is :long { steps.push(:sleep(500ms)) }
    steps.push(:stdout(output[at..end]))
    at = end
  }

  if at < output.size { steps.append([:sleep(1ms), :stdout(output[at..])]) }
  steps
}

// Two pieces, with a second between them.
pub fn cut_at(output: Str, at: Int) -> List<ScriptStep> {
  [:stdout(output[..at]), :sleep(1s), :stdout(output[at..])]
}
