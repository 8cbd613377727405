// Tells her what she can bring up with a friend. It has only her glimpse, and saves nothing.
import icons { Icon }
import ./explain
import ./friend { Talk, read_entry, talk_with }
import ./series { Glimpse }

pub view FriendPanel(glimpse: Glimpse) {
  // Asking about a friend never moves her bookmark or changes what's saved.
  claim never uses Storage.set

  var typed = ""
  live entry = read_entry(@typed, glimpse.listing.episodes)

  <section id="friend" class="panel">
    <div class="ask">
      <h2>"Talking to a friend"</h2>
      <div class="entry">
        <label class="bold-label" for="friend-episode">"Your friend's last episode"</label>
        <input
          id="friend-episode"
          inputmode="numeric"
          autocomplete="off"
          aria-invalid={@entry == :invalid}
          aria-describedby="friend-answer"
          value={edit @typed}
        />
      </div>
    </div>

    // This is drawn even while it's empty, or a screen reader would miss the first answer.
    <div id="friend-answer" role="status">
      match @entry {
        :blank => {}
        :invalid => <p class="danger">"Enter an episode from 0 to {glimpse.listing.episodes}."</p>
        :episode(friend_at) => <Lines talk={talk_with(friend_at, glimpse)}/>
      }
    </div>
  </section>
}

view Lines(talk: Talk) {
  <ul>
    <li><Icon name={icons.message_circle}/>{explain.friend_knows(talk)}</li>
    <li class.secrets={not talk.secrets.is_empty()}>
      <Icon name={icons.message_circle_off}/>{explain.keep_quiet(talk)}
    </li>
    <li><Icon name={icons.hourglass}/>{explain.next_surprise(talk)}</li>
  </ul>
}
