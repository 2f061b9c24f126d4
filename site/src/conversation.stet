// All that a buyer and a seller have said to each other, oldest first.
import widgets/relative_time { RelativeTime }
import ../../share/pricing { aed }
import ../../src/chat { Entry }
import ../../src/negotiations { Summary, Thread }

pub view Conversation(thread: Thread) {
  live position = thread.summary.position

  <div class="card stack">
    <h2>"Conversation"</h2>
    <ol
      class="conversation"
      tabindex="0"
      aria-label="Offers and messages"
      follow={thread.entries.size}
    >
      for i, entry in thread.entries key i { <Bubble entry={entry} summary={thread.summary}/> }
    </ol>
    if thread.summary.is_other_disabled {
      <p class="muted">"You can't write to an account that's disabled."</p>
    } else {
      <form
        class="composer"
        on.submit={
          await Server.chat.send(@position.car_id, @position.buyer_id, form)
          form.reset()
        }
      >
        <div>
          <textarea
            name="text"
            dir="auto"
            aria-label="Message"
            placeholder="Write a message"
            required
          ></textarea>
        </div>
        <button>"Send"</button>
      </form>
    }
  </div>
}

view Bubble(entry: Entry, summary: Summary) {
  is_mine = entry.by == summary.side

  <li class.mine={is_mine}>
    <p dir="auto" class.move={entry.is_move}>{entry.text}</p>
    <small>
      <bdi>
        {if is_mine { "You" } else { summary.other_name }}
      </bdi>
      " · "
      <RelativeTime at={entry.at} is_past={true}/>
    </small>
  </li>
}
