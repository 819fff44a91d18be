// How a request's progress is drawn.
import icons { Icon }
import ../../src/reading { Steps, Summary }
import ../../src/standing { Stage }

table tone(stage: Stage) -> Literal {
  :lab_head or :curator               => "hue-1"
  :greenhouse or :awaiting_test       => "warning"
  :held                               => "danger"
  :ready                              => "success"
  :shipped or :declined or :withdrawn => ""
}

pub view StageBadge(summary: Summary) {
  <span class="standing">
    <span class="badge stage {tone(summary.stage)}">{summary.stage.title}</span>
    if summary.wait is some(wait) { <small class="muted wait">{wait}</small> }
  </span>
}

pub view StepTrack(steps: Steps, stage: Stage) {
  <ol class="steps" aria-label="Steps">
    <Step title="Lab head" done_by={steps.lab_head} is_current={stage is :lab_head}/>
    <Step title="Curator" done_by={steps.curator} is_current={stage is :curator}/>
    if steps.has_greenhouse {
      <Step
        title="Greenhouse"
        done_by={steps.greenhouse}
        is_current={stage is :greenhouse}
        class="extra"
      />
    }
    <Step
      title="Shipping"
      done_by={if stage is :shipped { "Shipped" } else { none }}
      is_current={stage is :ready}
    />
  </ol>
}

view Step(title: Str, done_by: Text?, is_current: Bool, ...li) {
  <li class.done={done_by is not none} aria-current={if is_current { "step" }} ...>
    <span class="lamp">
      if done_by is not none { <Icon name={icons.check}/> }
    </span>
    <strong>{title}</strong>
    <small>
      {done_by else (if is_current { "Waiting" } else { "" })}
    </small>
  </li>
}
