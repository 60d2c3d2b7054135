// What today's suppers did for his skills. It draws nothing until one has been written down.
import ../pictures/herb_pot { HerbPot }
import ../rules/progress { Stage }
import ../rules/skill { Skill }
import ../rules/supper { Outcome }
import ../state/calendar
import ../state/kitchen

pub view Tonight() {
  live grown = progress.grown_on(kitchen.suppers, calendar.today)

  latest = kitchen.suppers.last_where(it => it.day == calendar.today) else return
  has_arrived = kitchen.goal?.id == latest.dish_id and kitchen.arrived_on == calendar.today

  <aside class="sheet stack tonight">
    <p><strong>"Today: {latest.dish_name}."</strong>" {remark(latest.outcome, has_arrived)}"</p>
    if not @grown.is_empty() {
      <ul>
        for (skill, stage) in @grown key skill {
          <li><HerbPot stage={stage}/>{announce(skill, stage)}</li>
        }
      </ul>
    }
  </aside>
}

table remark(outcome: Outcome, has_arrived: Bool) -> Str {
  :well  | true  => "That's the dish you missed, and you made it yourself."
  :well  | false => "That's a good supper, and you made it."
  :so_so | _     => "It was supper, and you'll know more next time."
  :badly | _     => "It happens to every cook. You haven't lost any of your skills."
}

fn announce(skill: Skill, stage: Stage) -> Text {
  match stage {
    :dependable => "{skill.label} is now dependable."
    :taking_hold => "{skill.label} is taking hold."
    else => "{skill.label} went right for the first time."
  }
}
