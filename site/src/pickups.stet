// Handing out the pieces of a sheet that has been cut.
import calls
import icons { Icon }
import ../../share/stages { Pickup }
import ../../src/owners { Owner }
import ../../src/sheets { Bundle, ShownSheet }
import ../../src/steward
import ./owner_names { OwnerName, email_of, with_email }
import ./shown_sheet { how_many_collected }
import ./words { money }

pub view Pickups(sheet: ShownSheet, owners: [Owner], is_steward: Bool) {
  if sheet.bundles.first_where(bundle => bundle.is_mine) is some(mine) {
    <OwnPickup bundle={mine}/>
  }
  if is_steward {
    <section class="card stack pickups">
      <hgroup>
        <h2>"Hand out the pieces"</h2>
        <p>{how_many_collected(sheet)}</p>
      </hgroup>
      <ul class="list">
        for bundle in sheet.bundles {
          <BundleRow sheet_id={sheet.id} bundle={bundle} owners={owners}/>
        }
      </ul>
    </section>
  }
}

fn contents(bundle: Bundle) -> Text {
  "{bundle.pieces.with_noun("piece", "pieces")} · {money(bundle.cost)}"
}

view OwnPickup(bundle: Bundle) {
  <div class="alert own-pickup" class.success={bundle.pickup is :ready}>
    <p>
      <strong>
        match bundle.pickup {
          :waiting => "Your pieces aren't ready yet."
          :ready => "Your pieces are ready to collect."
          :collected => "You've collected your pieces."
        }
      </strong>
      <br/>
      {contents(bundle)}
      if bundle.pickup is :waiting { " · We'll email you." }
    </p>
  </div>
}

view BundleRow(sheet_id: Str, bundle: Bundle, owners: [Owner]) {
  live decision = calls.deciding_on(bundle.pickup)
  live who = with_email(bundle.name, email_of(owners, bundle.member_id))

  fn mark(pickup: Pickup) {
    await Server.steward.set_pickup(sheet_id, bundle.member_id, @decision.seen, pickup)
  }

  <li>
    <div>
      <OwnerName owners={owners} id={bundle.member_id} name={bundle.name}>
        if bundle.pickup is :ready { " " <span class="badge success">"Ready"</span> }
      </OwnerName>
      <small>{contents(bundle)}</small>
    </div>
    match bundle.pickup {
      :waiting => <button
        class="small"
        aria-label="Mark ready for {@who}"
        on.click={await mark(:ready)}
      >
        "Mark ready"
      </button>
      :ready => <button
        class="small"
        aria-label="Mark collected by {@who}"
        on.click={await mark(:collected)}
      >
        "Mark collected"
      </button>
      :collected => <span class="badge">"Collected"</span>
    }
    if bundle.pickup is not :waiting {
      <button
        class="ghost icon small"
        aria-label="Undo for {@who}"
        data-tip="Undo"
        on.click={await mark(if bundle.pickup is :ready { :waiting } else { :ready })}
      >
        <Icon name={icons.undo_2}/>
      </button>
    }
  </li>
}
