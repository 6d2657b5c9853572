// How much of a sheet is claimed, against how much has to be.
import ../../share/shares { Share }
import ../../src/sheets { ShownSheet }
import ./words { percent }

pub view ClaimMeter(sheet: ShownSheet) {
  target = sheet.terms.target

  <div class="claim-meter" class.reached={sheet.is_worth_buying}>
    <p>
      <strong>"{percent(sheet.claimed)} claimed"</strong>
      if sheet.stage is :open {
        <span>
          if sheet.is_worth_buying {
            "Worth buying"
          } else {
            "{percent(Share(target) - sheet.claimed)} more to reach {target}%"
          }
        </span>
      }
    </p>
    <div class="track" aria-hidden="true">
      <div class="fill" style.width="{sheet.claimed}%"></div>
      <div class="target" style.inset-inline-start="{target}%"></div>
    </div>
  </div>
}
