// How far each skill has come, and the days that show it.
import locale
import ../book/advice
import ../pictures/herb_pot { HerbPot }
import ../rules/progress { days_to_depend_on }
import ../rules/skill { Skill }
import ../state/calendar
import ../state/kitchen
import ./frame { Frame }

view Skills() at "/skills" in Frame {
  live dependable = Skill.all.count(it => progress.stage(kitchen.suppers, it) == :dependable)

  <title>"Your skills"</title>
  <header>
    <hgroup>
      <h1>"Your skills"</h1>
      <p>
        "A skill is dependable once it has gone well on {days_to_depend_on} separate days. A bad supper never takes that away."
      </p>
    </hgroup>
  </header>
  <p class="eyebrow">
    "{@dependable} dependable · {kitchen.shown.size - @dependable} growing · {Skill.all.size - kitchen.shown.size} to come"
  </p>
  <ul class="sills">
    for it in Skill.all { <SkillPot skill={it}/> }
  </ul>
}

view SkillPot(skill: Skill) {
  live stage = progress.stage(kitchen.suppers, skill)
  live days = progress.good_days(kitchen.suppers, skill).keys().sorted()

  <li>
    <div class="sill"><HerbPot stage={@stage}/></div>
    <h2>{skill.label}</h2>
    <p class="stage" class.is-growing={not @days.is_empty()}>{@stage.label}</p>
    if @days.last() is some(latest) {
      <p class="evidence">
        if @stage == :dependable {
          "{@days.size} good days"
        } else {
          "{@days.size} of {days_to_depend_on} good days"
        }
        ", last on {locale.date(latest)}"
      </p>
    }
    if progress.wants_practice(kitchen.suppers, skill, calendar.today) {
      <p><span class="badge warning">"Tricky lately"</span></p>
    }
    <details>
      <summary aria-label="A tip on {skill.phrase}">"A tip"</summary>
      {advice.tip(skill)}
    </details>
  </li>
}
