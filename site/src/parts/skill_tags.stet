import icons { Icon }
import ../rules/skill { Skill }
import ../state/kitchen

// A dish's skills, with a tick on those that he has shown.
pub view SkillTags(skills: [Skill]) {
  <ul class="row skill-tags" aria-label="Skills">
    for it in skills {
      if kitchen.shown.has(it) {
        <li class="is-shown"><Icon name={icons.check}/>{it.label}</li>
      } else {
        <li>"{it.label} (new)"</li>
      }
    }
  </ul>
}
