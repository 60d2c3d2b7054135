// What surrounds every screen.
import icons { Icon }
import router
import widgets/dialog
import widgets/toasts
import ../parts/damaged_diary { DamagedDiary }
import ../state/kitchen
import ../state/store

pub view Frame(children: view()) {
  <div class="shell">
    <header>
      <a class="brand" href="/"><img src="/plate.svg" alt=""/>"One New Dish Diary"</a>
      <nav>
        <a href="/" aria-current={if is_under("") { "page" }}>
          <Icon name={icons.utensils}/>"Today"
        </a>
        <a href="/week" aria-current={if is_under("week") { "page" }}>
          <Icon name={icons.shopping_basket}/>"Week"
        </a>
        <a href="/path" aria-current={if is_under("path") { "page" }}>
          <Icon name={icons.footprints}/>"Path"
        </a>
        <a href="/skills" aria-current={if is_under("skills") { "page" }}>
          <Icon name={icons.sprout}/>"Skills"
        </a>
        <a href="/dishes" aria-current={if is_under("dishes") { "page" }}>
          <Icon name={icons.cooking_pot}/>"Dishes"
        </a>
        <a href="/diary" aria-current={if is_under("diary") { "page" }}>
          <Icon name={icons.notebook_pen}/>"Diary"
        </a>
      </nav>
    </header>
    <main class="flow">
      <Warnings/>
      if kitchen.is_sample { <SampleBanner/> }
      children()
    </main>
    <toasts.ToastList/>
    <dialog.ConfirmDialog/>
  </div>
}

view Warnings() {
  if store.has_save_failed {
    <p class="alert danger unsaved" role="alert">
      "This browser couldn't save your last change. Before you close the page, go to Diary and "
      "save a copy. A copy restores only new suppers and cards, so note any other change on paper."
      if store.has_own_plan {
        " A copy doesn't keep your plan, so print the shopping list too."
      }
    </p>
  }
  <DamagedDiary/>
}

view SampleBanner() {
  <aside class="row sample">
    <p>
      <strong>"This is Walter's diary, a sample."</strong>" Try anything. Nothing here is saved."
    </p>
    <button
      on.click={
        kitchen.close_sample()
        router.push("/")
      }
    >
      "Go to my own diary"
    </button>
  </aside>
}

fn is_under(section: Str) -> Bool { (router.segments().first() else "") == section }

pub view NotFound() {
  <title>"Not found"</title>
  <h1>"That page isn't in the diary"</h1>
  <p><a href="/">"Go back to today"</a></p>
}
