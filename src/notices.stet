// Mails a member when a steward does something that they'd otherwise have to keep checking for.
import json { Json }
import smtp
import server/backend { Tx }
import server/jobs
import server/mail
import ../share/measures { Money }
import ./mail_settings { Mailer }
import ./state { database }

pub type News = ready | removed | all_removed | canceled | placed(cost: Money)

// `metal` is the sheet's at the time, which can change once its last order has been removed. It's
// none in a notice that an earlier release saved.
data Notice { member_id: Text, sheet_id: Text, news: News, metal: Text? = none }

News is Json
Notice is Json { is_saved = true }

data Notices {}

Notices is jobs.Queue {
  name = "notices"
  Value = Notice
}

// The notice is saved in the same change as the news, so a crash can't lose it.
pub fn tell(edit tx: Tx, member_id: Str, sheet_id: Str, metal: Str, news: News) {
  Notices {}.add(edit tx, member_id, Notice { member_id, sheet_id, news, metal })
}

// This doesn't call `tell`, since `steward.remove_all_orders` claims to call that just once, for
// the member who is removed, however many waiting orders then take the room.
pub fn tell_placed(edit tx: Tx, member_id: Str, sheet_id: Str, metal: Str, cost: Money) {
  Notices {}.add(edit tx, member_id, Notice { member_id, sheet_id, news: :placed(cost), metal })
}

// Sends notices until the server stops. account_mail.stet logs what's wrong with the settings.
pub fn send_all() {
  mailer = mail_settings.mailer() catch _ { return }
  site_url = mail_settings.site_url() catch _ { return }
  Notices {}.run_calls(database, :one_peer, job => send(mailer, site_url, job))
}

fn send(mailer: Mailer, site_url: Href, job: jobs.Job<Notice>) {
  notice = job.value
  member = database.members().get(notice.member_id) else return
  address = smtp.Address.parse_international(member.name) else return
  sheet = database.state().sheets.get(notice.sheet_id) else panic("no sheet is deleted")

  // A steward may have undone Ready while this was waiting.
  if notice.news is :ready and sheet.pickup_of(notice.member_id) is :waiting { return }

  link: Href = "{site_url}/my-pieces"
  message = smtp.Mail {
    sender: smtp.Mailbox { name: "", address: mailer.sender },
    to: [smtp.Mailbox { name: "", address }],
    subject: subject_of(notice.news),
    text: "{text_of(notice.news, notice.metal else sheet.terms.metal)}\n\n{link}\n",
  }

  jobs.require_sent(mail.try_send_smtp(mailer.relay, job.idempotency_key, message))
}

table subject_of(news: News) -> Str {
  :ready       => "Your pieces are ready"
  :removed     => "A steward removed your order"
  :all_removed => "A steward removed your orders"
  :canceled    => "A sheet that you ordered from was canceled"
  :placed(_)   => "Your waiting order has a place"
}

fn text_of(news: News, metal: Str) -> Text {
  match news {
    :ready => "Your pieces of {metal} have been cut, and are ready to collect."
    :removed => "Your order for {metal} won't be cut. The steward's reason is in your list."
    :all_removed =>
      "Your orders on one sheet of {metal} won't be cut. The steward's reason is in your list."
    :canceled => "The sheet of {metal} won't be cut, and you owe nothing for it."
    :placed(cost) => "Your waiting order is now on a sheet of {metal}, and costs ${cost}."
  }
}
