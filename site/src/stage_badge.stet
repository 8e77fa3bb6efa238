import ../../src/inbox { Stage }

pub view StageBadge(stage: Stage, is_asker: Bool) {
  <span class="badge stage {tone(stage, is_asker)}">{stage_label(stage, is_asker)}</span>
}

pub table stage_label(stage: Stage, is_asker: Bool) -> Str {
  :unclaimed         | true  => "Waiting for an adviser"
  :unclaimed         | false => "To pick up"
  :adviser_left      | _     => "Choose another adviser"
  :advisers_turn     | true  => "With your adviser"
  :advisers_turn     | false => "Your turn"
  :askers_turn       | true  => "Your adviser replied"
  :askers_turn       | false => "You replied"
  :settled           | _     => "Settled"
  :awaiting_approval | true  => "Draft to review"
  :awaiting_approval | false => "Awaiting approval"
  :declined          | _     => "Draft declined"
  :published         | _     => "Published"
}

table tone(stage: Stage, is_asker: Bool) -> Literal {
  :unclaimed or :advisers_turn        | false => "warning"
  :awaiting_approval or :adviser_left | true  => "warning"
  :askers_turn                        | true  => "primary"
  :published                          | _     => "success"
  _                                   | _     => ""
}
