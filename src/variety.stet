// What a variety needs to reach each of its growth stages.
import json { Json }
import ./code { Code }
import ./warmth { GrowingRange, Warmth }

pub type Need = Warmth where 0 < it <= 100_000

// `warmth` is counted from planting. A stage with a `visit_span` is promised a visit, whose window
// stays open for that much more warmth.
pub data Stage { code: Code, warmth: Need, visit_span: Need? = none }

pub type Stages = List<Stage>
  where 1 <= it.size <= 40 and are_in_order(it),
    "must be 1 to 40 stages with different codes, each needing more warmth than the one before"

pub data Variety { growing_range: GrowingRange, stages: Stages }
pub Variety is Json

pub fn Variety.find_stage(self, code: Str) -> Size? {
  @stages.find_where(stage => stage.code == code)
}

// Each stage's code, and whether it has a visit. Observations and promises depend on these.
pub fn Variety.outline(self) -> List<(Text, Bool)> {
  @stages.map(stage => (stage.code, stage.visit_span is not none))
}

fn are_in_order(stages: [Stage]) -> Bool {
  every later in 0..stages.size {
    every earlier in 0..later {
      stages[earlier].warmth < stages[later].warmth and stages[earlier].code != stages[later].code
    }
  }
}
