// A round's screen. What it shows depends on the round's stage, and on whether you're its host.
import browser { window }
import calls
import icons { Icon }
import router
import widgets/dialog
import widgets/menus
import widgets/toasts
import ../../src/account
import ../../src/hosting
import ../../src/overall
import ../../src/rounds { Heading }
import ../../src/series
import ./addresses
import ./answer_sheet { AnswerSheet }
import ./discretion { discreet_if }
import ./headings { StageBadge, byline, full_title }
import ./host_desk { DisabledHostNotice, HostDesk, NextStageButton }
import ./layout { Shell }
import ./results_view { ResultsTab, ResultsView }
import ./spreadsheet
import ./spreadsheet { DownloadButton }
import ./unsaved { has_unsaved_correction }

// The address keeps which part of the results is showing, and whose spokes. For `discreet`, see
// `discreet_if`.
view RoundScreen(
  id: Text,
  edit tab: ResultsTab? = none,
  edit person: Text = "",
  discreet: Bool = false,
) at "/rounds/{id}" in Shell {
  live round = await Server.rounds.get(id)
  live is_admin = await Server.account.is_admin()
  live heading = @round.heading

  <title>{full_title(@heading)}</title>
  <header>
    <hgroup>
      <h1>{full_title(@heading)}</h1>
      <p><StageBadge stage={@heading.stage}/>" {byline(@heading)}"</p>
    </hgroup>
    if @round.results is some(results) {
      <OverallLink id={id}/>
      <DownloadButton
        on.click={spreadsheet.download(
          full_title(@heading),
          spreadsheet.answers_csv(results, @heading.landmarks),
        )}
      />
    }
    if @round.may_copy {
      <a class="button" href={discreet_if(discreet, "/rounds/{id}/copy")}>
        <Icon name={icons.copy_plus}/>"Copy to a new round"
      </a>
    }
    if @round.may_run_again { <RunAgainButton id={id}/> }
    if @round.may_delete {
      <RoundMenu heading={@heading} may_edit={@round.may_edit} is_discreet={discreet}/>
    }
    if @heading.is_mine { <NextStageButton round={@round}/> }
  </header>
  if @heading.stage is not :draft and has_unsaved_correction(id) {
    <p class="alert warning" role="status">
      "A correction to this round may be unsaved. "
      <a href={discreet_if(discreet, addresses.edit_form(id))}>"Check it in the form"</a>
    </p>
  }
  if @heading.stage is not :closed and not @heading.instructions.is_blank() {
    <p class="instructions">{@heading.instructions}</p>
  }
  if @round.results is some(results) {
    <ResultsView results={results} heading={@heading} tab={edit @tab} person={edit @person}/>
  } else if @heading.is_mine {
    <HostDesk round={@round} is_discreet={discreet}/>
  } else {
    if @is_admin { <DisabledHostNotice round={@round}/> }
    <AnswerSheet round={@round}/>
  }
}

view OverallLink(id: Text) {
  live is_offered = Server.overall.is_offered(id)

  if @is_offered == true {
    <a class="button" href="/rounds/{id}/overall"><Icon name={icons.trophy}/>"Overall results"</a>
  }
}

view RunAgainButton(id: Text) {
  <button
    on.click={
      draft_id = await Server.series.run_again(id)
      router.push("/rounds/{draft_id}")
    }
  >
    <Icon name={icons.repeat}/>
    "Run it again"
  </button>
}

view RoundMenu(heading: Heading, may_edit: Bool, is_discreet: Bool) {
  live decision = calls.deciding_on(heading)

  action copy_link() {
    skip if running

    if await Clipboard.write("{window.origin}{Window.address()}") {
      toasts.show("The link has been copied.", kind: :success)
    } else {
      toasts.show("The link couldn't be copied. Use the one in the address bar.", kind: :error)
    }
  }

  action delete() {
    skip if running

    is_sure = await dialog.confirm(
      "Delete “{full_title(heading)}”?",
      detail: "Its landmarks and everyone's answers will be gone for good.",
      accept: "Delete",
      is_destructive: true,
    )

    if not is_sure { return }
    await Server.hosting.delete(@decision.seen)
    router.replace("/")
  }

  <menus.Menu aria-label="More" class="icon">
    view label() { <Icon name={icons.ellipsis}/> }
    if may_edit {
      <menus.MenuLink href={discreet_if(is_discreet, addresses.edit_form(heading.id))}>
        <Icon name={icons.pencil}/>"Edit"
      </menus.MenuLink>
    }
    if heading.stage is not :draft {
      <menus.MenuItem on.click={copy_link()}>
        <Icon name={icons.link}/>"Copy the link"
      </menus.MenuItem>
    }
    <menus.MenuItem on.click={delete()}>
      <Icon name={icons.trash}/>"Delete the round"
    </menus.MenuItem>
  </menus.Menu>
}
