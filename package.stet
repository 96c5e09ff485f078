stet 55 sha384:26ddffcae810c9e652173bd82c143449b901fbec22662ef3d37be99e9c436ea6b13803723d2f2c6d0cbd96cded67af8a

// All that this program may access.
limits src/main.stet
  may listen on ($HOST or 127.0.0.1):($PORT or 8080)
  may connect to $DATABASE_URL, $SMTP
  nobody may use db.unchecked

  // Mail only leaves through relay.send, and only the courier calls that.
  only src/relay may use mail.Session.send_raw
  only src/courier may use src/relay.send
  nobody may use mail.send, mail.send_with, mail.Session.send, mail.Session.send_with
  nobody may use mail.try_send, mail.try_send_smtp, mail.try_send_smtp_if

  // A sender's address may be one that isn't safe to send to.
  only src/screening may use smtp.Address.any_local_part
