// What a host is told about typing for a round that's on this device and hasn't been saved. None of
// it shows a bearing, since contestants may be in the room.
import drafts { Summary }
import notices
import router
import ./addresses

// This only knows of what was typed in this browser.
pub fn has_unsaved_correction(id: Str) -> Bool {
  drafts.all.any(it => it.path == addresses.edit_form(id))
}

// What was typed for this screen's form, and isn't in it. It may be from another tab, or no longer
// fit the round, or have been sent without an answer.
pub fn unused_typing() -> List<Summary> {
  drafts.all.filter(it => it.has_form and (it.can_continue or not it.unshown.is_empty()))
}

// For a form whose own messages about its typing are hidden along with its bearings.
pub view UnusedTypingNotice() {
  if not unused_typing().is_empty() {
    <p class="alert warning" role="status">
      "There's earlier typing that this form isn't using. To see it, press “Show the true bearings”."
    </p>
  }
}

// What another tab is using stays with that tab.
pub fn discard(typing: [Summary]) {
  for draft in typing.filter(it => it.status is not :elsewhere) { drafts.discard(draft) }
}

// Only the forms for a round keep drafts.
var may_have_typed_a_bearing = false

task notice_typing {
  run while not drafts.all.is_empty()

  @may_have_typed_a_bearing = true
}

// Stet quotes what a form couldn't take or save, on whichever screen comes next, and doesn't say
// which form that was. Any notice that isn't drawn here is shown in the usual way.
pub view DiscreetNotices() {
  <notices.Notices status>
    view show(notice) {
      if @may_have_typed_a_bearing and not notice.quote.is_empty() {
        <HiddenQuote key={(notice.text, router.url)} notice={notice}/>
      }
    }
  </notices.Notices>
}

view HiddenQuote(notice: notices.Notice) {
  var is_shown = false

  <div class="alert warning row">
    if @is_shown {
      <span>{notice.text}</span>
    } else {
      <span>"Something that you typed wasn't taken, or may not have been saved."</span>
      <button type="button" on.click={@is_shown = true}>"Show what you typed"</button>
    }
    <notices.Buttons notice={notice}/>
  </div>
}
