import ../../src/order { Stage }

pub view StageBadge(stage: Stage, is_staff: Bool) {
  <span class="badge {tone(stage)}">{label_of(stage, is_staff)}</span>
}

pub fn label_of(stage: Stage, is_staff: Bool) -> Text {
  if is_staff { stage.for_staff } else { stage.for_customer }
}

table tone(stage: Stage) -> Literal {
  :delivered           => ""
  :measuring or :ready => "primary"
  :offered             => "hue-4"
  :disputed            => "danger"
  :returning           => "warning"
  :redyeing            => "hue-2"
  :settled             => "success"
}
