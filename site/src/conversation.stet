// All that a buyer and a seller have said to each other, oldest first.
import widgets/relative_time { RelativeTime }
import ../../share/moves { Move, MoveKind, Side }
import ../../share/pricing { aed }
import ../../src/negotiations { Summary, Thread }

table verb(kind: MoveKind, by: Side) -> Str {
  :propose  | :buyer  => "Offered"
  :propose  | :seller => "Countered with"
  :accept   | _       => "Accepted"
  :decline  | _       => "Declined"
  :withdraw | _       => "Withdrew"
  :call_off | _       => "Called off"
  :complete | _       => "Confirmed the handover for"
}

fn describe(move: Move) -> Text { "{verb(move.kind, move.by)} {move.terms.text()}" }

pub view Conversation(thread: Thread) {
  <div class="card stack">
    <h2>"Conversation"</h2>
    <ol class="conversation">
      for i, move in thread.moves key i {
        <Bubble summary={thread.summary} by={move.by} at={move.at}>
          <strong>{describe(move)}</strong>
        </Bubble>
      }
    </ol>
  </div>
}

view Bubble(summary: Summary, by: Side, at: Moment, children: view()) {
  <li class.mine={by == summary.side}>
    <p>children()</p>
    <small>
      "{if by == summary.side { "You" } else { summary.other_name }} · "
      <RelativeTime at={at} is_past={true}/>
    </small>
  </li>
}
