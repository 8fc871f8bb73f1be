// The ending, and an account of which songs brought it about.
import ../act { Act }
import ../performance { Performance, ending_in_silence }
import ../script/ending { Ending }

pub view Finale(night: Performance) {
  ending = night.ending() else return

  <hgroup>
    <p class="eyebrow">"Finale"</p>
    <h2>{ending.title}</h2>
  </hgroup>
  <p>{ending.story()}</p>
  <p class="setting">
    "Your chorus stands silent. The audience takes up the {night.audience.survivors().size.with_noun("refrain", "refrains")} that it still remembers."
  </p>
  <h3 class="eyebrow">"How it came to this"</h3>
  <ol class="chronicle">
    for i, act in night.acts key i { <Entry act={act}/> }
  </ol>
  <p class="aside otherwise">{otherwise(ending)}</p>
}

view Entry(act: Act) {
  <li class.caused={not act.causes().is_empty()}>
    "{act.scene.decider.title}: {act.choice().label}"
    for i, refrain in act.causes() key i {
      <span class="aside" style.--refrain={refrain.color}>
        if i > 0 { " and " } else if act.is_swayed { ", swayed by " } else { ", held firm by " }
        <b>{refrain.title}</b>
      </span>
    }
  </li>
}

fn otherwise(ending: Ending) -> Text {
  silent = ending_in_silence()
  if ending == silent {
    return "Had nobody sung at all, it would have ended just the same."
  }

  "Had nobody sung at all, the ending would have been {silent.title}."
}
