// An editor that obeys and answers. This exists only in proofs.
//
// Its lines arrive in order, and its text depends only on them and on the shows that they answer.
// So following it line by line covers every way in which its lines and the recorder's can cross.
import ./document
import ./editor { Show }
import ./session { Event }

// `text` is what it had once it had sent the latest line to arrive. `shows` has the text of each
// show that has been printed, whether or not the editor has read it.
pub spec data Screen { text: List<Char>, shows: List<List<Char>> }

pub spec fn blank() -> Screen { Screen { text: [], shows: [] } }

// It makes each of its edits, since it can't know which of them are stale.
pub spec fn Screen.after(self, event: Event, reply: Show?) -> Screen {
  text = match event {
    :change(change) => document.edited(@text, change)
    :text(chars) => chars
    :shown(number) if 1 <= number <= @shows.size => @shows[number - 1]
    else => @text
  }

  Screen {
    text,
    shows: if reply is some(show) { @shows + [show.text.char_list()] } else { @shows },
  }
}
