// A fake of the provider and the inventory, and the bills, records and policies that tests share.
import json { Json }
import server/scenarios { FakeResponse, PeerRequest, Peers }
import /src/bill { Amount, Charge, Header, Name, Team }
import /src/inventory { Inventory, Period, Units }
import /src/money { Money }
import /src/samples { charge, child_of, inventory_of, owned, used_by }

// What a provider may do with a cursor from an earlier revision.
pub type OldCursor = serve_new_page | serve_old_page | refuse

// The records are sent word for word, so one can be something that no type would write.
pub shared type Services {
  pub total: Money,
  pub charges: List<Text>,
  pub page_size: Size = 2,
  pub last_next: Text? = none,  // what the last page has for its `next`

  pub revision: Int = 1,
  pub reissued_charges: List<Text>? = none,  // those of every revision after the first
  pub reissue_after_pages: List<Int> = [],
  pub old_cursor: OldCursor = :refuse,
  pub stale_page: Int? = none,    // After this many pages, it serves one of the last revision.
  pub header_lag: Duration = 0s,  // For this long after a reissue, it describes the last revision.
  pages_served: Int = 0,
  reissued_at: MonotonicTime? = none,

  pub resources: Map<Text, Text> = Map(),

  // Each is the whole answer to a lookup that begins with that id.
  pub answers: Map<Text, FakeResponse> = Map(),
  pub limit: RateLimit = RateLimit { gap: 0s },
  pub looked_up: List<Name> = [],

  // The first calls for pages, and the first lookups, get these responses in turn.
  pub page_errors: List<FakeResponse> = [],
  pub lookup_errors: List<FakeResponse> = [],
}

pub Services is Peers {
  fn respond(edit self, request: PeerRequest) -> FakeResponse {
    // Each service gets its own token, and never the other's.
    expect request.header("authorization") == "Bearer {request.peer}-token"

    match request.route {
      ["GET", "bills", "2026-12"] => @header()
      ["GET", "bills", "2026-12", "charges"] => {
        @page(request.query.get("cursor") else "{@revision}&+/0")
      }
      ["POST", "resources", "lookup"] => @look_up(request.body)
      else => FakeResponse { status: 404 }
    }
  }
}

fn Services.header(self) -> FakeResponse {
  is_stale = @reissued_at is some(then) and Clock.monotonic() - then < @header_lag
  revision = if is_stale { @revision - 1 } else { @revision }
  header = Header { revision: "r{revision}", currency: "USD", total: @total }
  FakeResponse { body: json.encode(header) }
}

// A cursor is a revision and a position, with characters between them that a URL has to escape.
fn Services.page(edit self, cursor: Str) -> FakeResponse {
  if not @page_errors.is_empty() { return @page_errors.remove(0) }
  [some(asked), some(first)] = cursor.split_text("&+/").map(part => part.to_int())
    else return FakeResponse { status: 400 }
  if asked != @revision and @old_cursor is :refuse { return FakeResponse { status: 410 } }

  var revision = if @old_cursor is :serve_old_page { asked } else { @revision }
  if @stale_page == @pages_served { revision -= 1 }
  charges = if revision > 1 and @reissued_charges is some(later) { later } else { @charges }
  end = first + @page_size
  next = if end < charges.size { "{revision}&+/{end}" } else { @last_next }
  page = json.object().put("revision", "r{revision}").put("next", next)
  body = page.raw_list("charges", charges[first..].first_items(@page_size)).finish()

  @pages_served += 1
  if @reissue_after_pages.has(@pages_served) {
    @revision += 1
    @reissued_at = Clock.monotonic()
  }

  FakeResponse { body }
}

fn Services.look_up(edit self, question: Str) -> FakeResponse {
  if not @lookup_errors.is_empty() { return @lookup_errors.remove(0) }
  if @limit.refusal() is some(refusal) { return refusal }
  ids = json.parse(question).at("ids").decode<List<Name>>() catch _ {
    return FakeResponse { status: 400 }
  }

  if ids.size > 100 { return FakeResponse { status: 413 } }
  @looked_up.extend(ids)
  if @answers.get(ids[0]) is some(answer) { return answer }
  found = ids.filter_map(id => copy try @resources.get(id))
  FakeResponse { body: json.object().raw_list("resources", found).finish() }
}

pub fn Services.set_history(edit self, id: Str, periods: [Text]) {
  @resources[id] = json.object().put("id", id).raw_list("history", periods).finish()
}

// It refuses any lookup that comes within `gap` of the last one that it counted.
pub data RateLimit {
  gap: Duration,
  status: Int = 429,
  retry_after: Int = 1,
  counts_refused: Bool = false,
  is_flaky: Bool = false,  // If so, every other lookup that it takes fails.
  taken: Int = 0,
  last_counted: MonotonicTime? = none,
}

fn RateLimit.refusal(edit self) -> FakeResponse? {
  now = Clock.monotonic()
  if @last_counted is some(then) and now - then < @gap {
    if @counts_refused { @last_counted = now }
    return FakeResponse { status: @status, headers: [("retry-after", "{@retry_after}")] }
  }

  @last_counted = now
  @taken += 1
  if @is_flaky and @taken % 2 == 1 { FakeResponse { status: 500 } } else { none }
}

// ## Bills to serve

// Each history is sent newest first, since its order mustn't matter.
pub fn Services.new(charges: [Charge], known: Inventory = Inventory {}) -> Services {
  total = charges.sum(line => Money(line.amount))
  var services = Services { total, charges: charges.map(line => json.encode(line)) }
  for id, history in known.histories {
    services.set_history(id, history.periods.reversed().map(written))
  }

  services
}

// The bill has no line for "project" or "ci", and the inventory doesn't have "arn:db/../1".
// "former" and "future" are outside the bill's hours, so there's no need to look them up.
pub fn mixed_bill() -> Services {
  known = inventory_of([
    ("vm", [owned("search", 0, 3), owned("ads", 3)]),
    ("disk", [child_of("project")]),
    ("project", [child_of("former", -9, 0), child_of("vm", 0, 11), child_of("future", 11)]),
    ("logs", [used_by([("ads", 1), ("search", 1)], [("ci", 1)])]),
    ("ci", [used_by([("search", 1)], [("logs", 1)])]),
  ])

  // A reissue has the same ids and total, so only the revisions give a mix of the two away.
  var services = Services(mixed_charges(), known)
  services.reissued_charges = mixed_charges(moved: 1).map(line => json.encode(line))
  services
}

pub fn mixed_charges(moved: Money = 0) -> List<Charge> {
  [
    charge("c1", "vm", Money(100) + moved),
    charge("c2", "disk", 10),
    charge("c3", "logs", 40),
    charge("c4", none, 7.5),
    charge("c5", "arn:db/../1", Money(20) - moved),
  ]
}

// Unless these histories say otherwise, ads owns vm-1 and search owns vm-2.
pub fn december(charges: List<Charge>, histories: List<(Name, List<Period>)> = []) -> Services {
  usual: List<(Name, List<Period>)> = [("vm-1", [owned("ads")]), ("vm-2", [owned("search")])]
  Services(charges, inventory_of(usual + histories))
}

// Ads owns vm-0, vm-1 and so on, and their charges c0, c1 and so on are 1.00 each. A tag goes
// before the number in every id.
pub fn machines(count: Size, tag: Str = "") -> Services {
  charges = List.filled_by(count, at => monthly("c{tag}{at}", "vm-{tag}{at}", 1))
  var services = Services(charges)
  services.page_size = 50
  history: List<Text> = [owned_by_ads()]
  for at in 0..count { services.set_history("vm-{tag}{at}", history) }
  services
}

// The bill is 310.00 for a month of the resource, which has these periods. Ads owns project-7.
pub fn one_resource(id: Name, periods: List<Text>) -> Services {
  var services = Services([monthly("c1", id, 310)])
  services.set_history(id, periods)
  services.set_history("project-7", [owned_by_ads()])
  services
}

// ## Records

pub fn monthly(id: Name, resource: Name?, amount: Amount, description: Text? = none) -> Charge {
  Charge { ..charge(id, resource, amount, 0, 744), description }
}

pub fn sent_charge(id: Name, resource: Name, amount: Amount, fields: Str = "") -> Text {
  with_fields(json.encode(monthly(id, resource, amount)), fields)
}

// The times are dates, such as 2026-12-01.
pub fn sent_period(start: Str, end: Str?, fields: Str = "") -> Text {
  times = json.object().put("start", "{start}T00:00:00Z")
  with_fields(times.opt_text("end", end.map(date => "{date}T00:00:00Z")).finish(), fields)
}

data Users is Json { teams: Map<Team, Units>, resources: Map<Name, Units> }

fn written(period: Period) -> Text {
  usage = period.usage.map(it => Users { teams: it.teams, resources: it.resources })
  times = json.object().put("start", period.start).put("end", period.end)
  times.put("owner", period.owner).put("parent", period.parent).put("usage", usage).finish()
}

// A period that starts with the month, and has no end.
pub fn current_period(fields: Str) -> Text { sent_period("2026-12-01", none, fields) }

pub fn owned_by_ads() -> Text { sent_period("2026-01-01", none, `"owner":"ads"`) }

pub const usage_by_projects = `"usage":{"teams":{"ads":10},"projects":{"p7":90}}`

// Returns the record with these fields added or replaced, as in `"owner":"ads","end":null`.
pub fn with_fields(record: Str, fields: Str) -> Text {
  var members = json.decode<Map<Text, json.RawJson>>(record) catch e { panic("{e}") }
  more = json.decode<Map<Text, json.RawJson>>("\{{fields}}") catch e { panic("{e}") }
  for name, value in more { members[name] = value }
  json.encode(members)
}

// ## Policies

pub const gaps_go_to_search = `{"resources": [{"id": "vm-1", "teams": {"search": 1}}]}`
pub const tax_by_cost = `{"lines": [{"starts_with": "Tax", "by_cost": true}]}`
