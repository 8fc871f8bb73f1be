// The endings that have been reached in this browser, and hints at the rest.
import ../script/ending { Ending }

pub view Endings(seen: List<Ending>) {
  <ul class="endings">
    for ending in Ending.all {
      <li class.seen={seen.has(ending)}>
        <b>
          if seen.has(ending) { {ending.title} } else { "Not yet seen" }
        </b>
        <span>" {ending.hint}"</span>
      </li>
    }
  </ul>
}
