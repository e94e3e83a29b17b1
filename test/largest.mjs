#!/usr/bin/env node
// Runs the built server with a piece at every limit: 50 sections of 100 dancers, who each have 200
// busy times, and 200 rehearsals to come. It then drafts and books 200 more, twice.
//
// Every open screen is fetched again after anyone's save, so a slow one holds up the whole company.
// Times depend on the machine, so each screen is compared with a dancer's first screen, which lists
// the same rehearsals.
import assert from "node:assert/strict"
import { spawn } from "node:child_process"
import { mkdtempSync, rmSync } from "node:fs"
import { tmpdir } from "node:os"
import { join } from "node:path"
import { setTimeout as sleep } from "node:timers/promises"

const { PROGRAM, PORT } = process.env
const site = `http://127.0.0.1:${PORT}`
const password = "a-password-for-this-test"
const folder = mkdtempSync(join(tmpdir(), "largest-"))
const server = spawn(PROGRAM, {
  env: {
    PORT,
    DATA: join(folder, "data"),
    ADMIN_EMAIL: "mara@example.com",
    ADMIN_PASSWORD: password,
    SMTP: "log",
    MAIL_FROM: "app@example.com",
    SITE_URL: site,
  },
})

let log = ""
for (const stream of [server.stdout, server.stderr]) stream.on("data", text => (log += text))
const logged = pattern => [...log.matchAll(pattern)].map(match => match[1])
const range = count => [...Array(count).keys()]
const dayAhead = days => new Date(Date.now() + days * 86_400_000).toISOString().slice(0, 10)

async function until(isDone) {
  for (let tries = 0; !isDone(); tries++) {
    assert(tries < 600, `The server is stuck:\n${log.slice(-2000)}`)
    await sleep(100)
  }
}

async function post(name, args, cookie = "") {
  const headers = { "content-type": "application/json", cookie }
  const reply = await fetch(`${site}/_calls/${name}`, { method: "POST", headers, body: JSON.stringify(args) })
  if (!reply.ok) assert.fail(`${name} gave ${reply.status}: ${await reply.text()}`)
  return reply
}

async function signedIn(email) {
  const reply = await post("account/sign_in", { email, password })
  const cookie = reply.headers.getSetCookie().map(line => line.split(";")[0]).join("; ")
  return async (name, args = {}) => (await post(name, args, cookie)).json()
}

async function gatherDancers(mara) {
  for (const i of range(100)) {
    await mara("people/invite", { name: `Dancer ${i}`, email: `dancer${i}@example.com`, role: "dancer" })
  }

  await until(() => logged(/reset#(\w+)"/g).length === 100)
  for (const code of logged(/reset#(\w+)"/g)) await post("reset/set_password", { code, password })

  const dancers = []
  for (const person of await mara("people/list")) {
    if (person.role === "dancer") dancers.push({ id: person.id, call: await signedIn(person.email) })
  }

  return dancers
}

function addBusyTime(dancer, from, to) {
  const days = { is_weekly: true, weekdays: [1, 2, 3, 4, 5, 6, 7], first_day: dayAhead(0), last_day: null }
  return dancer.call("busy/add", { details: { reason: "", ...days, is_all_day: false, from, to } })
}

async function fillPiece(mara, cast) {
  const piece_id = await mara("pieces/add", { details: { title: "Everyone", music: "", show_day: null } })
  for (const i of range(50)) {
    const details = { title: `Section ${i}`, minutes_needed: 600, dancers: cast, essential: cast.slice(0, 2) }
    const section_id = await mara("sections/add", { piece_id, details })
    for (const hour of [10, 11, 12, 13]) {
      const slot = { day: dayAhead(2 + i), span: { from: hour * 60, to: hour * 60 + 60 } }
      await mara("booking/book", { section_id, slot, called: cast, notice: { place: "", note: "" } })
    }
  }

  return piece_id
}

// Mara rehearses all of one day with 99 dancers whom she hasn't called, and Theo calls them away
// from it 100 times. A change of time zone then moves the studio's clock 26 hours on, into that day.
async function beginLongestRehearsal(mara, theo, cast) {
  const setZone = (was, zone) => {
    return mara("company/update", { change: { was: { name: "Callboard", zone: was }, now: { name: "Callboard", zone } } })
  }

  await setZone(null, "Etc/GMT+12")
  const day = dayAhead(0.51) // That's the studio's tomorrow, with some minutes to spare.
  const book = (leader, section_id, from, to, called) => {
    return leader("booking/book", { section_id, slot: { day, span: { from, to } }, called, notice: { place: "", note: "" } })
  }

  const addSection = async (leader, dancers) => {
    const piece_id = await leader("pieces/add", { details: { title: "Long", music: "", show_day: null } })
    return leader("sections/add", { piece_id, details: { title: "All", minutes_needed: 600, dancers, essential: [] } })
  }

  const own_id = (await mara("people/list")).find(person => person.role === "director").id
  const id = await book(mara, await addSection(mara, [own_id, ...cast]), 0, 1440, [own_id])
  const his = await addSection(theo, cast)
  for (const i of range(100)) await book(theo, his, 720 + 6 * i, 725 + 6 * i, cast)

  await setZone("Etc/GMT+12", "Etc/GMT-14")
  return id
}

// These have 200 times each: one on each of 200 days, and all of them on one day.
const largestDrafts = [
  ["200 days", { first_day: dayAhead(2), last_day: dayAhead(201), from: "17:00", to: "17:30", length: 30 }],
  ["one day", { first_day: dayAhead(202), last_day: dayAhead(202), from: "14:00", to: "00:00", length: 3 }],
].map(([name, times]) => [name, { ...times, weekdays: [1, 2, 3, 4, 5, 6, 7], place: "" }])

async function bestTime(request, tries = 5) {
  let best = Infinity
  for (const _ of range(tries)) {
    const start = performance.now()
    await request()
    best = Math.min(best, performance.now() - start)
  }

  return best
}

try {
  await until(() => log.includes("listening on"))
  const mara = await signedIn("mara@example.com")
  const dancers = await gatherDancers(mara)
  const piece_id = await fillPiece(mara, dancers.map(dancer => dancer.id))

  // The last dancer's last busy time is the only one that's in the way of any rehearsal.
  await Promise.all(dancers.map(async dancer => {
    for (const _ of range(199)) await addBusyTime(dancer, "06:00", "07:00")
    await addBusyTime(dancer, "09:00", dancer === dancers.at(-1) ? "10:01" : "10:00")
  }))

  const { upcoming } = await mara("agenda/mine")
  assert.deepEqual(
    upcoming.map(rehearsal => rehearsal.conflicts.map(member => member.id)),
    range(200).map(i => (i % 4 === 0 ? [dancers.at(-1).id] : [])),
  )

  const yardstick = await bestTime(() => dancers[0].call("agenda/mine"))
  console.log(`a dancer's agenda/mine: ${yardstick.toFixed(0)} ms`)
  for (const [name, args, factor = 12] of [
    ["agenda/mine", {}],
    // This ranks the sections for each of the week's 196 start times.
    ["planner/plan", { day: dayAhead(7), from: 17 * 60, length: 60, piece_id: "" }, 30],
    ["sections/list", { piece_id }],
    ["sections/roster", { piece_id }],
    ["namesakes/addresses", { ids: dancers.map(dancer => dancer.id) }],
    ["progress/of_piece", { piece_id }],
    ["rehearsals/of_piece", { piece_id }],
    ["rehearsals/one", { id: upcoming[0].id }],
    ["rehearsals/uncalled", { id: upcoming[0].id }],
    ["attendance/sheet", { id: upcoming[0].id }],
  ]) {
    const taken = await bestTime(() => mara(name, args))
    console.log(`the choreographer's ${name}: ${taken.toFixed(0)} ms`)
    assert(taken < factor * yardstick, `${name} takes over ${factor} times as long as a dancer's first screen`)
  }

  // That's everyone but the two who are essential.
  const spare = dancers.slice(2).map(dancer => dancer.id)
  let next = 0
  const releasing = await bestTime(() => mara("booking/release", { id: upcoming[next++].id, dancer_ids: spare }))
  console.log(`releasing 98 dancers: ${releasing.toFixed(0)} ms`)
  assert.equal((await mara("rehearsals/uncalled", { id: upcoming[0].id })).length, 98)
  assert(releasing < 12 * yardstick, "booking/release takes over 12 times as long as a dancer's first screen")

  for (const [name, outline] of largestDrafts) {
    let bookings
    const drafting = await bestTime(async () => {
      bookings = (await mara("schedule/draft", { piece_id, outline })).lines.map(line => line.filled)
    }, 2)

    assert.deepEqual(bookings.map(it => it.called.length), range(200).map(_ => 100))
    const booking = await bestTime(() => mara("booking/book_all", { bookings, place: "" }), 1)
    console.log(`a draft for ${name}: ${drafting.toFixed(0)} ms, and ${booking.toFixed(0)} ms to book`)
    assert(Math.max(drafting, booking) < 120 * yardstick, `a draft for ${name} takes over 120 times as long as a dancer's first screen`)
  }

  assert.equal((await mara("rehearsals/of_piece", { piece_id })).length, 600)

  const [theo, ...cast] = dancers
  await mara("people/set_role", { id: theo.id, role: "choreographer" })
  const id = await beginLongestRehearsal(mara, theo.call, cast.map(dancer => dancer.id))
  let sheet = await mara("attendance/sheet", { id })
  const giveEveryone = async minutes => {
    const now = sheet.map(mark => ({ ...mark, is_present: true, minutes }))
    sheet = await mara("attendance/record", { id, change: { was: sheet, now } })
  }

  await assert.rejects(giveEveryone(941), /can have at most 940 minutes/)
  let minutes = 935
  const taken = await bestTime(() => giveEveryone(++minutes))
  console.log(`the choreographer's attendance/record: ${taken.toFixed(0)} ms`)
  assert(taken < 12 * yardstick, "attendance/record takes over 12 times as long as a dancer's first screen")
} finally {
  server.kill("SIGKILL")
  rmSync(folder, { recursive: true, force: true, maxRetries: 5 })
}
