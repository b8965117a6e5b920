// The steps of ../largest_order.sh. Its argument is the built server.
import assert from "node:assert/strict";
import { admin, call, cleanUp, mailed, post, site, start, stop } from "./server.mjs";

// The labels, the lengths and the shades all reach their limits.
const limits = { distance: 900, spread: 250 };
const rolls = Array.from({ length: 300 }, (_, i) => ({
  label: `R${i}`.padEnd(20, "x"),
  meters: 9999 - ((i * 7919) % 9000),
  shade: ((i * 577) % 1999) - 999,
}));

// Tries every band of shades there is.
function fewestMetersBack() {
  let fewest = Infinity;
  for (let darkest = -limits.distance; darkest <= limits.distance; darkest++) {
    const lightest = Math.min(darkest + limits.spread, limits.distance);
    const back = rolls.filter(roll => roll.shade < darkest || roll.shade > lightest);
    fewest = Math.min(fewest, back.reduce((sum, roll) => sum + roll.meters, 0));
  }
  return fewest;
}

try {
  await start();
  await call("account/sign_in", admin);
  const company_id = await call("companies/add", { name: "Alder Shirts" });
  const particulars = {
    fabric: { name: "Poplin", shade_name: "Navy", color: "#2b3f73" },
    limits,
    packing_list: rolls.map(roll => `${roll.label}\t${roll.meters}`).join("\n"),
  };
  const number = await call("order_entry/add", { particulars, number: "27/104.b", company_id });
  const readings = rolls.map(({ label, shade }) => ({ label, shade, times_measured: 0 }));
  const { id } = await call("orders/one", { number });

  // After the complaint, every roll is swapped for another, and then back.
  await call("complaints/add", { id, complaint: "It's patchy." });
  for (const packing_list of [particulars.packing_list.replaceAll("R", "S"), particulars.packing_list]) {
    const was = await call("order_entry/particulars_of", { number });
    await call("order_entry/correct", { id, change: { was, now: { ...was, packing_list } } });
  }
  await call("measuring/save", { id, readings });

  // Every label is respelled, and the same sheet then arrives again, with the old spellings.
  const was = await call("order_entry/particulars_of", { number });
  await call("order_entry/correct", { id, change: { was, now: { ...was, packing_list: was.packing_list.toUpperCase() } } });
  await call("measuring/save", { id, readings });
  assert.deepEqual(
    (await call("orders/one", { number })).rolls.map(roll => [roll.label, roll.shade, roll.times_measured]),
    rolls.map(roll => [roll.label.toUpperCase(), roll.shade, 1]),
  );
  const { version } = await call("orders/one", { number });
  await call("offers/make", { seen: version, message: "" });

  await stop();
  await start();
  const [summary] = await call("orders/list", {});
  assert.equal(summary.stage, "offered");
  assert.equal(Number(summary.to_redye), fewestMetersBack());

  // A mail links to this address, whose slash and dot mustn't be taken for a file's.
  const page = await fetch(`${site}/orders/${encodeURIComponent(number)}`, { headers: { accept: "text/html" } });
  assert.equal(page.status, 200);
  assert.match(await page.text(), /Which Rolls Come Back/);

  const buyer = { email: "ann@example.com", password: "another-long-password" };
  await call("people/invite", { name: "Ann", email: buyer.email, role: "customer", company_id });
  const [, code] = await mailed(/\/reset#([\w.-]+)/);

  // The page can't send a blank reason or too long a one, but a caller can.
  const mistaken = await call("order_entry/add", { particulars, number: "27/105", company_id });
  const versionOf = async number => (await call("orders/one", { number })).version;
  await call("complaints/add", { id: (await versionOf(mistaken)).id, complaint: "It's patchy." });
  const seen = await versionOf(mistaken);
  for (const reason of [null, "", " \n\u00a0", "é".repeat(2001)]) {
    assert.equal((await post("order_entry/delete", { seen, reason })).status, 400);
  }
  // The log cuts a long line short, so this reason has twenty.
  await call("order_entry/delete", { seen, reason: `${"é".repeat(99)}\n`.repeat(20) });
  await mailed(/Admin deleted order 27\/105([^é]+é{99}){20}/);

  await call("reset/set_password", { code, password: buyer.password });
  await call("account/sign_in", buyer);
  const offered = await call("orders/one", { number });
  const [swapped, swappedBack, respelled, ...others] = offered.changed_terms.map(line => line.what);
  assert.deepEqual([swapped, swappedBack].map(what => what.corrected_rolls.at(-1).length), [600, 600]);
  assert.deepEqual([Object.keys(respelled), others], [["respelled_rolls"], []]);
  await call("answers/accept", { seen: offered.version });
  await mailed(/ann@example.com \(Ann\) accepted offer 1 on order 27\/104.B/);

  // No roll of this order is close enough, so all of them come back.
  await call("account/sign_in", admin);
  const redyed = await call("order_entry/add", { particulars, number: "27/106", company_id });
  const redyedId = (await versionOf(redyed)).id;
  await call("measuring/save", { id: redyedId, readings: readings.map(reading => ({ ...reading, shade: 999 })) });
  await call("offers/make", { seen: await versionOf(redyed), message: "" });
  await call("account/sign_in", buyer);
  await call("answers/accept", { seen: await versionOf(redyed) });
  await call("account/sign_in", admin);
  for (const { label } of rolls) await call("returns/set_back", { id: redyedId, label, is_back: true });

  // The page can't send these lengths either.
  for (const meters of [0, -1, rolls[1].meters + 0.1]) {
    const reading = { label: rolls[1].label, shade: 0, meters: meters.toFixed(1), times_measured: 1 };
    assert.equal((await post("redyeing/measure", { id: redyedId, readings: [reading] })).status, 400);
  }
  const remeasure = (shadeOf, times_measured) => call("redyeing/measure", {
    id: redyedId,
    readings: rolls.map(roll => ({ label: roll.label, shade: shadeOf(roll), meters: (roll.meters - 1).toFixed(1), times_measured })),
  });
  await remeasure(roll => roll.shade, 1);
  const listed = await call("redyeing/list", {});
  assert.equal(listed.length, 300);
  assert.equal(listed.filter(roll => roll.finding === "passes").length, rolls.filter(roll => Math.abs(roll.shade) <= limits.distance).length);

  await remeasure(roll => Math.abs(roll.shade) % 251, 2);
  const [torn, ...sent] = rolls;
  for (const reason of ["", " \n\u00a0", "é".repeat(2001)]) {
    assert.equal((await post("redyeing/write_off", { seen: await versionOf(redyed), label: torn.label, reason })).status, 400);
  }
  await call("redyeing/write_off", { seen: await versionOf(redyed), label: torn.label, reason: `${"é".repeat(99)}\n`.repeat(20) });
  await mailed(/written off roll R0x+ \(9999.0 m\) of order 27\/106([^é]+é{99}){20}/);
  const { returns: { proposal } } = await call("orders/one", { number: redyed });
  await call("redyeing/ship", { seen: await versionOf(redyed), labels: proposal.map(roll => roll.label) });
  const shipped = sent.reduce((sum, roll) => sum + roll.meters - 1, 0);
  await mailed(new RegExp(`shipped ${shipped}.0 m of order 27/106`));

  await stop();
  await start();
  const settled = await call("orders/one", { number: redyed });
  assert.equal(settled.stage, "settled");
  assert.deepEqual(Object.values(settled.returns.figures).map(Number), [0, 0, 0, shipped, 299, torn.meters]);
} finally {
  await cleanUp();
}
