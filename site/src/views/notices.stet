// The notices that come and go over the page.
import widgets/toasts
import ../state/name_field

pub view Notices() {
  <toasts.ToastList class="notices" class.beside-name-field={name_field.is_shown}/>
}

// A toast can't be given a class, so notices.css knows these two by their kinds, and keeps them
// clear of the Name field. A refused move's notice is of neither kind, and stays in the corner.
pub fn say_link_is_copied() {
  toasts.show(
    "The link is copied. Your friend will get the duet, and a blank strip.",
    kind: :success,
  )
}

pub fn show_link_to_copy(link: Str) {
  toasts.show("Copy this link: {link}", kind: :warning, duration: 0s)
}
