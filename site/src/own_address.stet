// The page's own address, and getting away from one that has `user:password@` in it.
import browser

pub fn plain_address() -> Text { window.origin + window.location.pathname }

// The router can't start at an address that has a name or a password, so the page goes on to the
// one without them. This can't be a task, since only a var's first value comes before the router.
pub var is_moving_on = leave_password_behind()

fn leave_password_behind() -> Bool {
  // The document's address is the only one that shows them.
  if document.url.split('/').list().get(2)?.has('@') != true { return false }
  address = plain_address() + window.location.search + window.location.hash

  // A browser leaves backslashes in a query or a fragment, but `safe_href` refuses any address that
  // has one. Encoded, they stand for the same text.
  window.location.replace(safe_href(address.replace(`\`, "%5C")) else return false)
  true
}
