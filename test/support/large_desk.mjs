// The steps of ../large_desk.sh. Its argument is the built server.
import assert from "node:assert/strict";
import { admin, call, cleanUp, start } from "./server.mjs";

const count = 5000;
const particulars = {
  fabric: { name: "Poplin", shade_name: "Navy", color: "#2b3f73" },
  limits: { distance: 4, spread: 2 },
  packing_list: "A 40\nB 42.5",
};
const endingIn = words => ` ${words}`.padStart(2000, "The café’s aprons look streaky. ");

async function enter(n, company_id) {
  const number = await call("order_entry/add", { particulars, number: `S-${n}`, company_id });
  const { id } = await call("orders/one", { number });
  await call("complaints/add", { id, complaint: endingIn(`lot-${n}.`) });
  await call("notes/add", { id, text: endingIn(`Jet-${n % 50}.`) });
}

// It takes about a fifth of a second. The limit leaves room for a slow, busy machine.
async function search(search) {
  const began = performance.now();
  const { orders } = await call("search/in_texts", { search: search.split(" ") });
  const took = Math.round(performance.now() - began);
  console.log(`"${search}" took ${took} ms`);
  assert.ok(took < 3000);
  return orders;
}

try {
  await start();
  await call("account/sign_in", admin);
  const company_id = await call("companies/add", { name: "Alder Shirts" });
  let entered = 0;
  await Promise.all(Array.from({ length: 16 }, async () => {
    while (entered < count) await enter(entered++, company_id);
  }));

  const all = await search("CAFE streak");
  assert.equal(all.length, count);
  assert.ok(all.every(hit => hit.kind === "note" && hit.words.length === 2 && hit.excerpt.text.length <= 60));
  assert.equal((await search("jet-7.")).length, count / 50);
  assert.equal((await search("selvedge")).length, 0);
  const [one, ...others] = await search("lot-4321.");
  assert.deepEqual([one.number, one.kind, others], ["S-4321", "complaint", []]);
  assert.match(one.excerpt.text, / lot-4321\.$/);
} finally {
  await cleanUp();
}
