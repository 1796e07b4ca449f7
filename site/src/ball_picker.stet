// The controls that choose which ball to play, and share it or start it over.
import icons { Icon }
import widgets/dialog
import ./play
import ./puzzle { BallNumber, Level, PuzzleId }
import ./sharing { share_progress }

pub view BallPicker() {
  live id = play.game.puzzle.id

  <div class="segmented levels" role="group" aria-label="Level">
    for level in Level.all {
      <button
        aria-pressed={level == @id.level}
        data-tip={describe(level)}
        on.click={play.open(PuzzleId { ..@id, level })}
      >
        {level.label}
      </button>
    }
  </div>
  <div class="ball-number">
    <StepButton label="Previous ball" to={@id.stepped(-1)}>
      <Icon name={icons.chevron_left}/>
    </StepButton>
    <span id="ball-number">"Ball {@id.number}"</span>
    <StepButton label="Next ball" to={@id.stepped(1)}>
      <Icon name={icons.chevron_right}/>
    </StepButton>
  </div>
  <div class="progress-buttons">
    <button
      class="ghost icon"
      aria-label="Share progress"
      data-tip="Share progress"
      disabled={not play.game.is_begun()}
      on.click={await share_progress()}
    >
      <Icon name={icons.share_2}/>
    </button>
    <button
      class="ghost icon"
      aria-label="Start over"
      data-tip="Start over"
      disabled={not play.game.is_begun()}
      on.click={await ask_to_start_over()}
    >
      <Icon name={icons.trash_2}/>
    </button>
  </div>
}

view StepButton(label: Str, to: PuzzleId?, children: view()) {
  <button
    class="ghost icon"
    aria-label={label}
    data-tip={label}
    disabled={to is none}
    on.click={if to is some(id) { play.open(id) }}
  >
    children()
  </button>
}

fn describe(level: Level) -> Text {
  "{level.starting_letters} starting letters, and {if level.has_clues { "clues" } else { "no clues" }}"
}

fn ask_to_start_over() {
  detail = "Its words and hints will be erased."
  if await dialog.confirm(
    "Start this ball over?",
    detail: detail,
    accept: "Erase them",
    is_destructive: true,
  ) {
    play.start_over()
  }
}
