// The mail that shows that an address is someone's: a link to choose a password.
import calls
import logging
import server/mail
import server/members
import server/password_reset
import ./mail_settings { Mailer }

// Keeps someone from waiting for a mail that can't come.
pub fn check_can_send() {
  _ = read_settings() catch _ { fail calls.forbidden("This site can't send email yet.") }
}

fn read_settings() -> (Mailer, Href) { (mail_settings.mailer(), mail_settings.site_url()) }

// Sends the links to choose a password until the server stops.
pub fn send_links<D: members.Database>(database: D) {
  (mailer, site_url) = read_settings() catch e {
    logging.warn("nobody can be invited or reset a password, since mail can't be sent: {e}")
    return
  }

  with mail.Transport = mailer.relay {
    password_reset.mail_codes(
      mailer.sender.as_str(),
      database,
      code => link_text(site_url, code, reset_words),
      subject: "重設密碼 Reset your password",
      invitation_text: code => link_text(site_url, code, invitation_words),
      invitation_subject: "少敲幾次門：邀請函 You're invited to Fewer Knocks",
    )
  }
}

// A browser doesn't send what follows the # to any server, so the code stays out of access logs.
fn link_text(site_url: Href, code: Str, words: Str) -> Text {
  link: Href = "{site_url}/reset#{code}"
  "{link}\n\n{words}\n"
}

// The server doesn't know which language someone reads, so each mail has both.
const reset_words = """
  請在一小時內開啟上方連結，設定新密碼。若您沒有提出要求，請忽略這封信。

  To choose a new password, open that link within an hour. If you didn't ask for it, ignore this.
  """

const invitation_words = """
  月子中心邀請您使用「少敲幾次門」，查看到房服務與勿擾時段。請在一週內開啟上方連結，設定密碼。

  The rest center has invited you to Fewer Knocks, its board of room visits and quiet hours. To
  choose a password, open that link within a week.
  """
