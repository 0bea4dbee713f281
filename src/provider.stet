// The hosting provider's billing API.
import error
import settings
import tasks
import time { YearMonth }
import web
import ./bill { Bill, Header, Name, Page }
import ./retries
import ./service

const max_downloads = 5

// A reissue may take a moment to reach all of the provider's servers.
const pause_after_reissue = 2s

pub type Provider { api: web.Client }

pub fn configured() -> Provider {
  url = settings.url("BILLING_URL") else fail error.other("BILLING_URL isn't set")
  auth = web.bearer_from_env("BILLING_TOKEN", url)
  Provider { api: service.client(url, auth, retries.after_any_setback()) }
}

// Downloads the month's bill, and starts over if it's reissued meanwhile.
pub fn Provider.download(self, month: YearMonth) -> Bill {
  // The bill is the one that the last download put together, so nothing of an earlier one is in it.
  claim if succeeds {
    last Provider.download_once returned some(whole) and identical(whole, result)
  }

  for attempt in 0..max_downloads {
    if attempt > 0 {
      Log.line("hosting-bill: the bill was reissued, so the download is starting over")
      let_reissue_spread()
    }

    if @download_once(month) is some(whole) { return whole }
  }

  fail error.other("it was reissued during each of {max_downloads} downloads")
}

// Returns none if the bill was reissued. A provider may show that by sending a page of the new
// revision, by refusing an old cursor, or not at all, so the header is also read again at the end.
fn Provider.download_once(self, month: YearMonth) -> Bill? {
  // A bill has just the pages that were read for it, and is what the provider described afterward.
  claim if succeeds and result is some(whole) {
    (last Provider.pages returned pages and whole.charges == pages.flat_map(page => page.charges))
      and (last Provider.header returned latest and whole.header == latest)
  }

  // Those pages go on to the end, and are all of its revision.
  claim if succeeds and result is some(whole) {
    last Provider.pages returned pages
      and pages.all(page => page.revision == whole.header.revision)
      and pages.last() is some(page)
      and page.next is none
  }

  claim if succeeds and result is not none {
    after Provider.pages returned _ { Provider.header returned _ }
  }

  header = @header(month)
  pages = @pages(month, header.revision) catch e {
    if @header(month) != header { return none }

    // The server that refused a page may have heard of a reissue before the header's did.
    let_reissue_spread()
    if @header(month) != header { return none }
    fail e
  }

  if @header(month) != header { return none }
  bill.assemble(header, pages) catch :mixed_revisions { none }
}

fn let_reissue_spread() {
  if tasks.sleep(pause_after_reissue) is not :woke { fail error.other("it was interrupted") }
}

fn Provider.header(self, month: YearMonth) -> Header { service.ask<Header>(@api, "/bills/{month}") }

// Returns the pages up to the last one, or up to the first that has another revision.
fn Provider.pages(self, month: YearMonth, revision: Name) -> List<Page> {
  claim if succeeds {
    result.last() is some(page) and (page.next is none or page.revision != revision)
  }

  var pages = List<Page>(), cursors = Set<Name>()
  var path: Url = "/bills/{month}/charges"
  loop {
    page = service.ask<Page>(@api, path)
    next = if page.revision == revision { page.next } else { none }
    pages.push(page)
    cursor = next else return pages
    if not cursors.add(cursor) { fail error.other("its pages go round in a loop") }
    path = "/bills/{month}/charges?cursor={cursor}"
  }
}
