// The controls along the bottom of the window.
import icons { Icon }
import widgets/tooltips { Tooltips }
import ./hands
import ./session

pub view Toolbar() {
  <div class="controls" role="group" aria-label="Controls">
    <Control
      label="Scoop"
      icon={icons.shovel}
      data-tip="Drag to scoop a channel"
      aria-pressed={hands.tool == :scoop}
      on.click={hands.choose(:scoop)}
    />
    <Control
      label="Heap"
      icon={icons.mountain}
      data-tip="Drag to push up a ridge"
      aria-pressed={hands.tool == :heap}
      on.click={hands.choose(:heap)}
    />
    <div class="undo">
      <Control
        label="Undo"
        icon={icons.undo_2}
        data-tip="Take back the latest stroke"
        aria-keyshortcuts="Control+Z Meta+Z"
        disabled={not hands.can_undo}
        on.click={hands.undo()}
      />
    </div>
    <Control
      label="Follow one"
      icon={icons.turtle}
      data-tip="Go with one hatchling to the sea"
      aria-pressed={hands.gaze == :following}
      on.click={hands.toggle_following()}
    />
    <Control
      label="Call a wave"
      icon={icons.waves}
      data-tip="Bring the next great wave now"
      disabled={not session.tally.is_calm}
      on.click={session.call_wave()}
    />
    <label class="lull" data-tip="The calm between great waves">
      <input
        type="range"
        aria-label="Seconds between great waves"
        min="10"
        max="60"
        value={session.lull}
        on.keydown={if event.key.starts_with("Arrow") { event.stop_propagation() }}
        on.input={session.set_lull(value)}
      />
      <span>"{session.lull} s"</span>
    </label>
    <Control
      label="Wild nests"
      icon={if session.has_wild_nests { icons.egg } else { icons.egg_off }}
      data-tip="Let nests hatch that you didn't wake"
      role="switch"
      aria-checked={session.has_wild_nests}
      on.click={session.toggle_wild_nests()}
    />
    <Control
      label="New beach"
      icon={icons.shell}
      data-tip="Start again on another coast"
      on.click={session.find_another_beach()}
    />
  </div>
  <Tooltips/>
}

view Control(label: Str, icon: icons.Drawing, ...button) {
  <button class="ghost small" aria-label={label} ...>
    <Icon name={icon}/>
    <span class="wide-only">{label}</span>
  </button>
}
