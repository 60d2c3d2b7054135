// A photo of a recipe card, so that he can cook from it in her handwriting. Photos are too large
// to go in the diary, so each is a file of its own in the browser's storage.
import browser
import uploads
import extra/zoomable { Zoomable }
import widgets/dialog
import widgets/toasts

fn key_for(card_id: Str) -> Text { "card-photo/{card_id}" }

// Returns false if the browser refused.
pub fn remove_photo(card_id: Str) -> Bool { await Storage.set_file(key_for(card_id), none) }

fn can_show(file: File) -> Bool {
  picture = await window.create_image_bitmap(file) catch _ { return false }
  picture.close()
  true
}

// This goes by what's stored, since the screen may not have a photo that another tab added, or one
// that wouldn't open.
fn may_store(card_id: Str, file: File) -> Bool {
  if await Storage.get_file(key_for(card_id)) is :missing { return true }
  if not await can_show(file) {
    toasts.show("This browser can't show that photo, so the old one was kept.", kind: :error)
    return false
  }

  await dialog.confirm(
    "Replace the photo of this card?",
    detail: "The photo that it has now will be gone for good.",
    accept: "Replace it",
    decline: "Keep it",
    is_destructive: true,
  )
}

pub view CardPhoto(card_id: Text) {
  var photo: File? = none
  var is_unreadable = false

  task load {
    match await Storage.get_file(key_for(card_id)) {
      :found(file) => @photo = file
      :missing => {}
      :failed(_) => toasts.show("The photo of this card couldn't be opened.", kind: :error)
    }
  }

  action keep(file: File) {
    queue if running

    if not Files.content_type(file).starts_with("image/") {
      toasts.show("That file isn't a photo.", kind: :error)
      return
    }

    if not await may_store(card_id, file) { return }
    if await Storage.set_file(key_for(card_id), file) {
      (@photo, @is_unreadable) = (file, false)
    } else {
      toasts.show("This browser couldn't save the photo.", kind: :error)
    }
  }

  action ask_to_remove() {
    skip if running

    is_sure = await dialog.confirm(
      "Remove this photo?",
      accept: "Remove it",
      decline: "Keep it",
      is_destructive: true,
    )
    if is_sure and await remove_photo(card_id) { @photo = none }
  }

  <div class="sheet stack">
    <h2>"The card itself"</h2>
    if @photo is some(file) {
      <Zoomable class="photo" label="The recipe card">
        <img file={file} alt="The handwritten recipe card" on.error={@is_unreadable = true}/>
      </Zoomable>
      if @is_unreadable {
        <p class="alert warning" role="alert">
          "This browser can't show that photo. A JPEG should work."
        </p>
      }
    } else {
      <p class="muted">"Keep a photo of it here, and you can cook from the handwriting."</p>
    }
    <div class="row actions">
      <uploads.FileButton
        accept="image/*"
        multiple={false}
        on.files={for file in value { keep(file) }}
      >
        if @photo is none { "Add a photo" } else { "Use another photo" }
      </uploads.FileButton>
      if @photo is not none {
        <button class="ghost" on.click={ask_to_remove()}>"Remove the photo"</button>
      }
    </div>
  </div>
}
