#!/usr/bin/env node
// Makes each slip below in a clone of the last commit, and fails if its check doesn't notice.
// Run it from the project's top. With a word, it tries just the slips whose titles have it.
import assert from "node:assert/strict";
import { execFileSync, spawnSync } from "node:child_process";
import { mkdtempSync, readFileSync, rmSync, writeFileSync } from "node:fs";
import { tmpdir } from "node:os";
import { join } from "node:path";

// Each has a title, the check that should notice, a file, some of its text, and what that becomes.
const slips = [
  // Finding a trip
  ["a boat runs on its day off", "prove on_day",
    "src/sailings.stet", " and boat.days.has(clock.weekday(day))", ""],
  ["a delay begins a pier late", "prove minutes_lost",
    "src/sailings.stet", "start) <= due_at", "start) < due_at"],
  ["a stop ignores delays", "prove open_stops",
    "src/planner.stet", "at: due + sailings", "at: due + 0 * sailings"],
  ["a footpath only goes one way", "prove open_stops",
    "share/line.stet", " else if pier == @to { @from }", ""],
  ["a rider walks from an open pier", "prove open_stops",
    "src/planner.stet", "own.pier, own.at)", "own.pier, own.due)"],
  ["a rider chases a boat that has gone", "test src/planner.tests",
    "src/planner.stet", ".at < request.ready()", ".at < request.ready() - 60"],
  ["a tie ignores walking", "test src/planner.tests",
    "src/planner.stet", "boards.walk + lands.walk,", "0,"],

  // Blame
  ["every closure is blamed", "prove run",
    "src/replay.stet", "it => blamed.has", "it => it.effect is :closure(_) or blamed.has"],
  ["a changed delay isn't blamed for a night boat", "prove may_touch",
    "src/shortcuts.stet", "figure_for(sailing, notice, delay) is not none", "is_among(sailing, delay.boats, notice.dates)"],

  // Earlier starts
  ["an offer is for the first boat and not the last", "prove advise",
    "src/earlier.stet", "max(it, soonest)", "min(max(it, soonest), soonest)"],
  ["a start in the current minute isn't offered", "prove advise",
    "src/earlier.stet", "max(midnight, leeway.now)", "max(midnight, leeway.now + 1)"],
  ["a start that arrives no sooner is offered", "prove advise",
    "src/earlier.stet", "suggested.arrives() <= soonest", "suggested.arrives() < soonest"],
  ["a start leaves no time for the walk", "prove deadline_for",
    "src/earlier.stet", "trip.boards.at - trip.boards.walk", "trip.boards.at"],
  ["an offer only heeds the blamed notices", "prove look_ahead",
    "src/outlook.stet", "advise(line, notices,", "advise(line, shown.causes,"],
  ["an offer's walk begins at the usual time", "test src/on_time.tests",
    "site/src/trip_view.stet", "start={offer.start}", "start={journey.reaches}"],

  // What a rider is shown
  ["the page's arrival leaves out the walk", "test src/outlook.tests",
    "site/src/trip_view.stet", "shown={at(trip.arrives())}", "shown={at(trip.lands.at)}"],
  ["a boat has left in the minute that it comes", "test src/outlook.tests",
    "src/outlook.stet", "at < clock.minute_of", "at <= clock.minute_of"],
  ["a day's mark is its best journey's", "test src/outlook.tests",
    "src/outlook.stet", "forecasts.max_by", "forecasts.min_by"],
  ["a day with a removed pier is marked as usual", "prove forecast_one",
    "src/outlook.stet", "day) else return :no_boat", "day) else return :as_usual"],
  ["a day with no minutes to spare is late", "prove forecast_one",
    "src/outlook.stet", "spare < 0", "spare <= 0"],

  // The timetable
  ["boats are listed by number", "test src/timetable.tests",
    "src/access.stet", ".sorted_by(it => it.departs)", ""],
  ["the timetable's closures ignore delays", "test src/timetable.tests",
    "src/timetable.stet", "pier.id, at)", "pier.id, at - minutes_late)"],

  // Posting a notice
  ["a notice by time misses its seventh day", "test src/notice_targets.tests",
    "src/sailings.stet", "offset in 0..7", "offset in 0..6"],
  ["a boat is taken to run in any six days", "test src/notice_targets.tests",
    "src/sailings.stet", "last < day { break }", "last.day_number() + 1 < day.day_number() { break }"],
  ["a repeat with no last day is accepted", "test src/repeats.tests",
    "src/notices.stet", "else it.dates.first", "else dates.first"],

  // Withdrawing one
  ["a withdrawal does nothing to an upcoming notice", "prove withdraw",
    "src/notices.stet", "  if not saved.is_in_play(", "  if saved.dates.first > clock.today(tx.now) { return }\n  if not saved.is_in_play("],
  ["the outlook uses withdrawn notices", "prove mine",
    "src/outlook.stet", "access.standing_since_yesterday(db, clock.today(now))", "access.newest_notices(db, 99)"],
  ["the outlook counts withdrawn notices", "prove is_as_if_never_posted",
    "src/outlook.stet", "  outlook_for(access.whole_line(db), notices, access.own_journeys(db, user), now, wanted)",
    "  shown = outlook_for(access.whole_line(db), notices, access.own_journeys(db, user), now, wanted)\n  Outlook { ..shown, notice_count: db.notices.size() }"],
  ["the timetable uses withdrawn notices", "prove for_day",
    "src/timetable.stet", "access.standing_notices(db, day.day_number())", "access.newest_notices(db, 99)"],

  // Changing a delay's minutes
  ["a changed delay keeps both figures", "prove change_minutes",
    "src/notices.stet", "db.notices.put(number, Notice { ..saved, withdrawn_at: tx.now })\n  save_new", "save_new"],
  ["a changed delay begins too soon", "prove change_minutes",
    "src/notices.stet", "max(saved.dates.first, today)", "today"],
  ["a changed delay gives a night boat the new figure", "prove never_both_or_neither",
    "src/notices.stet", "eve_minutes(saved, delay, new)", "eve_minutes(saved, Delay { ..delay, minutes }, new)"],
  ["a twice changed delay gives a night boat neither figure", "prove never_both_or_neither",
    "src/notices.stet", "saved.replaces?.eve_minutes", "none"],
  ["a change is a repeat on a day that has passed", "prove change_minutes",
    "src/notices.stet", "check_change_not_repeated(db, new)", "check_change_not_repeated(db, NewNotice { ..new, dates: saved.dates })"],

  // Editing the line
  ["a removed boat's number is used again", "prove",
    "src/boats.stet", "last_number += 1", "last_number = (boats.all().keys().max() else 0) + 1"],
  ["a removed pier's id is used again", "prove",
    "src/piers.stet", "db.last_pier_id += 1", "db.last_pier_id = (db.piers.all().keys().max() else 0) + 1"],
  ["a named boat is removed on the day after its notice's last", "prove remove",
    "src/boats.stet", "notices_in_play(db, clock.today(tx.now))", "standing_notices(db, clock.today(tx.now).day_number())"],
  ["a footpath outlives its later pier", "test src/piers.tests",
    "src/piers.stet", " or ends.1 == id", ""],
  ["a footpath outlives its earlier pier", "test src/piers.tests",
    "src/piers.stet", "ends.0 == id or ", ""],
  ["the sample loads once the piers are removed", "test src/sample.tests",
    "src/sample.stet", "if db.last_pier_id > 0", "if db.piers.size() > 0"],

  // Journeys and accounts
  ["a refusal gives away another's journey", "prove mutation_reveals_nothing",
    "src/journey_table.stet", "  @journeys.get((user.id, number))", `  if @journeys.has(("ann", 7)) { return none }\n  @journeys.get((user.id, number))`],
  ["a new journey overwrites another", "test src/journeys.tests",
    "src/journeys.stet", "(own.last()?.number else 0) + 1", "own.size + 1"],
  ["an edit overwrites another journey", "prove update",
    "src/journeys.stet", "{ number, journey })\n  journey", "{ number: 1, journey })\n  journey"],
  ["the wrong journey is removed", "prove remove",
    "src/journeys.stet", "remove_journey(tx.user_id, number)", "remove_journey(tx.user_id, 1)"],
  ["a removed admin's invitation to be a dispatcher stays", "test src/admin_removal.tests",
    "src/people.stet", "it.role >= Role.dispatcher", "it.role >= Role.admin"],
];

const clone = mkdtempSync(join(tmpdir(), "slips-"));
const passes = (command) => spawnSync("stet", command.split(" "), { cwd: clone, stdio: "ignore" }).status === 0;

function isCaught([title, check, file, right, wrong]) {
  const path = join(clone, file);
  const source = readFileSync(path, "utf8");
  assert.equal(source.split(right).length, 2, `${title}: its text isn't in ${file} just once.`);
  assert.ok(passes(check), `${title}: \`stet ${check}\` fails even without the slip.`);

  writeFileSync(path, source.replace(right, wrong));
  assert.ok(passes("check"), `${title}: the slip doesn't compile.`);
  const caught = !passes(check);
  writeFileSync(path, source);
  return caught;
}

try {
  execFileSync("git", ["clone", "--quiet", ".", clone]);
  for (const slip of slips.filter(([title]) => title.includes(process.argv[2] ?? ""))) {
    const caught = isCaught(slip);
    console.log(caught ? "caught" : "MISSED", slip[0]);
    if (!caught) process.exitCode = 1;
  }
} finally {
  rmSync(clone, { recursive: true });
}
