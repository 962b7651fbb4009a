// A tab for each party, with its plan in miniature.
import widgets/tabs
import ../rules/party { Party }
import ../rules/sheet { Sheet }
import ../rules/survey { Survey }
import ./paths { frame }
import ./plan_art { PlanArt }

pub view PartyTabs(id: HtmlName, sheet: Sheet, selected: Party, on.select: Party) {
  <tabs.Tabs
    id={id}
    class="party-tabs"
    aria-label="Parties"
    items={Party.all}
    selected={selected}
    on.select={on.select(value)}
  >
    view label(party) {
      <span class="miniature party-{party.name}">
        <svg viewBox={frame(sheet.cake)} aria-hidden="true">
          <PlanArt sheet={sheet} survey={Survey(sheet, party)}/>
        </svg>
        "For {party.word}"
      </span>
    }
  </tabs.Tabs>
}
