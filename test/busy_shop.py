#!/usr/bin/env python3
"""Runs the built server on a busy shop, and audits its plans and sheets from the replies alone.

An argument sets the number of orders in the largest plan.
"""
import collections, datetime, http.client, json, os, random, subprocess, sys, time
from fractions import Fraction

TOKEN = "the owner's token for this script"
PORT = int(os.environ["PORT"])
TODAY = datetime.datetime.now(datetime.timezone.utc).date()
STOPPED_LOOKING_AHEAD = (
    "Looking ahead ran out of budget, so there may be a way to fill orders that are shown as short."
)
rng = random.Random(1)
cuts = {}
patterns = {}  # By id, each with its estimate and then its finished jobs as `samples`.
under_way = []


def call(method, path, body=None):
    connection = http.client.HTTPConnection("127.0.0.1", PORT, timeout=60)
    headers = {"authorization": f"Bearer {TOKEN}", "content-type": "application/json"}
    connection.request(method, path, body and json.dumps(body), headers)
    reply = connection.getresponse()
    text = reply.read()
    connection.close()
    assert reply.status < 300, (method, path, reply.status, text)
    return json.loads(text)


def timed(label, *request):
    began = time.monotonic()
    reply = call(*request)
    print(f"{label}: {time.monotonic() - began:.2f} s")
    return reply


def day(offset):
    return str(TODAY + datetime.timedelta(offset))


def line(name, grams, pieces=0):
    return {"cut_id": cuts[name]["id"], "grams": grams, "pieces": pieces}


def add_cut(name, kind, keeps_days=None):
    cuts[name] = call("POST", "/cuts", {"name": name, "kind": kind, "keeps_days": keeps_days})


def add_pattern(name, source, *outputs):
    added = call("POST", "/patterns", {"name": name, "input": source, "outputs": outputs})
    patterns[added["id"]] = {"cut_id": source["cut_id"], "samples": [(source, outputs)]}


def set_up(animal):
    """A carcass breaks two ways into five primals, each of which can be cut three ways."""
    trim, bone, mince = f"{animal} trim", f"{animal} bone", f"{animal} mince"
    add_cut(animal, "carcass")
    add_cut(trim, "trim")
    add_cut(bone, "bone")
    add_cut(mince, "ground", 2)
    add_cut(f"{animal} burger", "cut", 2)
    add_pattern(mince, line(trim, 1000), line(mince, 980))
    add_pattern(f"{animal} burger", line(mince, 1000), line(f"{animal} burger", 1000, 8))

    primals = [f"{animal} {part}" for part in ["leg", "loin", "rib", "shoulder", "breast"]]
    for primal in primals:
        steak, roast = f"{primal} steak", f"{primal} roast"
        add_cut(primal, "cut")
        add_cut(steak, "cut", 4)
        add_cut(roast, "cut", 6)
        whole = line(primal, 3000, 1)
        add_pattern(steak, whole, line(steak, 2300, 10), line(trim, 400), line(bone, 270))
        add_pattern(roast, whole, line(roast, 2000, 2), line(trim, 300), line(bone, 670))
        add_pattern(f"boned {primal}", whole, line(trim, 2300), line(bone, 650))

    for kept, trimmed in [(5, 2000), (4, 7000)]:
        outputs = [line(primal, 6000, 2) for primal in primals[:kept]]
        rest = [line(trim, trimmed), line(bone, 34_800 - 6000 * kept - trimmed)]
        add_pattern(f"{animal} in {kept}", line(animal, 35_000, 1), *outputs, *rest)


def add_business(orders, carcass_count):
    carcasses = [name for name, cut in cuts.items() if cut["kind"] == "carcass"]
    others = [name for name in cuts if name not in carcasses]
    for _ in range(carcass_count):
        lot = line(rng.choice(carcasses), rng.randint(30_000, 40_000), 1)
        call("POST", "/lots", {**lot, "use_by": day(rng.randint(5, 14))})
    for _ in range(orders // 2):
        name = rng.choice(others)
        lot = line(name, rng.randint(200, 3000), int(cuts[name]["kind"] == "cut"))
        call("POST", "/lots", {**lot, "use_by": day(rng.randint(1, 9))})
    for _ in range(orders):
        cut = cuts[rng.choice(others)]
        by_piece = cut["kind"] == "cut" and rng.random() < 0.7
        call("POST", "/orders", {
            "customer": "A customer",
            "cut_id": cut["id"],
            "unit": "pieces" if by_piece else "grams",
            "quantity": rng.randint(1, 4) if by_piece else rng.randint(200, 3000),
            "due": day(rng.randint(1, 7)),
        })


def start_jobs(job_count):
    """Weighs lots into jobs, some with no pattern, and leaves them under way."""
    takers = collections.defaultdict(list)
    for pattern_id, pattern in patterns.items():
        takers[pattern["cut_id"]].append(pattern_id)
    for lot in rng.sample([lot for lot in all_lots() if takers[lot["cut_id"]]], job_count):
        taking = {"lot_id": lot["id"], "grams": lot["left_grams"], "pieces": lot["left_pieces"]}
        pattern_id = rng.choice(takers[lot["cut_id"]]) if rng.random() < 0.9 else None
        job = call("POST", "/jobs", {"pattern_id": pattern_id, "inputs": [taking]})
        if pattern_id:
            under_way.append({**job, "use_by": lot["use_by"]})


def expected_of(job):
    """What a job should give, by the rules for yields in README.md."""
    samples = patterns[job["pattern_id"]]["samples"][-20:]
    typical, estimated = patterns[job["pattern_id"]]["samples"][0]
    grams_in, pieces_in = (sum(source[unit] for source, _ in samples) for unit in ["grams", "pieces"])
    for cut in cuts.values():
        made = [each for _, outputs in samples for each in outputs if each["cut_id"] == cut["id"]]
        grams = job["grams"] * sum(each["grams"] for each in made) // grams_in
        pieces_out = sum(each["pieces"] for each in made)
        if pieces_in:
            nearest = (2 * job["pieces"] * pieces_out + pieces_in) // (2 * pieces_in)
            pieces = min(nearest, max(
                job["pieces"] * sum(each["pieces"] for each in outputs if each["cut_id"] == cut["id"])
                // source["pieces"]
                for source, outputs in samples
            ))
        else:
            pieces = job["grams"] * pieces_out // grams_in
            usual = sum(each["pieces"] for each in estimated if each["cut_id"] == cut["id"])
            if pieces_out and usual:
                average, estimate = Fraction(grams_in, pieces_out), Fraction(typical["grams"], usual)
                if estimate < average <= estimate * Fraction(51, 50):
                    pieces = job["grams"] // estimate
        kept_for = datetime.timedelta(cut.get("keeps_days", 3650))
        use_by = min(job["use_by"], str(datetime.date.fromisoformat(job["started_on"]) + kept_for))
        if grams and bool(pieces) == bool(pieces_out):
            yield {**line(cut["name"], grams, min(pieces, grams)), "from": {"job": job["id"]}, "use_by": use_by}


def all_lots():
    page = call("GET", "/lots")
    while True:
        yield from page["items"]
        if "next" not in page:
            return
        page = call("GET", f"/lots?after={page['next']}")


def key(item):
    return (*item["from"].items(), item["cut_id"])


def count(item):
    return item["pieces"] or item["grams"]


def grams_of(items):
    return sum(item["grams"] for item in items)


def audit(plan, may_stop_looking=False):
    """Every gram and piece that's in the cooler or is made has to have exactly one use."""
    if "warning" in plan:
        assert may_stop_looking and plan["warning"] == STOPPED_LOOKING_AHEAD, plan["warning"]
    made = [
        {**lot, "from": {"lot": lot["id"]}, "grams": lot["left_grams"], "pieces": lot["left_pieces"]}
        for lot in all_lots()
    ]
    made += [each for job in under_way for each in expected_of(job)]
    used = plan["surplus"] + plan["expired"]
    for step in plan["cutting_list"]:
        inputs, outputs = step["inputs"], step["outputs"]
        assert grams_of(outputs) + step["loss_grams"] == grams_of(inputs), step
        for source in inputs:
            assert all(step["cut_on"] <= each["use_by"] <= source["use_by"] for each in outputs), step
            assert patterns[step["pattern_id"]]["cut_id"] == source["cut_id"], step
        assert len(set(map(key, inputs))) == len(inputs) <= 200, step
        made += outputs
        used += inputs
    for order in plan["orders"]:
        given = sum(each[order["unit"]] for each in order["meat"])
        assert order["short"] == max(order["quantity"] - given, 0), order
        assert all(each["use_by"] >= order["hand_over_on"] for each in order["meat"]), order
        used += order["meat"]
        for each in order["meat"]:  # It can't do without any piece, or any gram of loose meat.
            least = each[order["unit"]] // count(each)
            assert given - least < order["quantity"], order

    def totals(items):
        sums = collections.Counter()
        for item in items:
            for unit in ["grams", "pieces"]:
                sums[key(item), item["use_by"], unit] += item[unit]
        return sums

    assert totals(made) == totals(used)
    ledger = Ledger(plan)
    audit_shortfalls(plan, ledger)
    audit_dates(plan, ledger)
    audit_sparing(plan, ledger)

    assert any("job" in each["from"] for order in plan["orders"] for each in order["meat"])
    short = sum(order["short"] > 0 for order in plan["orders"])
    print(f"  {len(plan['cutting_list'])} steps, and {short} of {len(plan['orders'])} orders short")
    return short


class Ledger:
    """What the audits look up in a plan."""

    def __init__(self, plan):
        self.today = plan["date"]
        self.made_on = {}
        self.makers = collections.defaultdict(set)  # All the steps that each lot comes of.
        for step in plan["cutting_list"]:
            makers = {step["step"]}.union(*(self.makers[key(each)] for each in step["inputs"]))
            for each in step["outputs"]:
                self.made_on[key(each)] = step["cut_on"]
                self.makers[key(each)] = makers

        self.last_needed = {step["step"]: step["cut_on"] for step in plan["cutting_list"]}
        for order in plan["orders"]:
            for each in order["meat"]:
                for maker in self.makers[key(each)]:
                    self.last_needed[maker] = max(self.last_needed[maker], order["hand_over_on"])

        self.surplus = collections.defaultdict(list)
        for item in plan["surplus"]:
            self.surplus[item["cut_id"]].append(item)

    def lasts(self, item, first_day, last_day):
        return self.made_on.get(key(item), self.today) <= first_day and item["use_by"] >= last_day

    def unsold(self, cut_id, first_day, last_day):
        return [item for item in self.surplus[cut_id] if self.lasts(item, first_day, last_day)]


def audit_shortfalls(plan, ledger):
    """No order may be short while its cut, or meat to cut for it, is unsold or goes to a later one."""
    sources = {cut["id"]: {cut["id"]} for cut in cuts.values()}
    for _ in range(4):  # The longest way is from a carcass to a burger.
        for pattern in patterns.values():
            for output in pattern["samples"][0][1]:
                sources[output["cut_id"]] |= sources[pattern["cut_id"]]

    later = collections.defaultdict(list)
    for order in reversed(plan["orders"]):
        cut_id, due = cuts[order["cut"]]["id"], order["hand_over_on"]
        for source in sources[cut_id] if order["short"] else []:
            for item in ledger.surplus[source] + later[source]:
                is_scrap = source != cut_id and item["grams"] < 150  # too little for a burger
                assert is_scrap or not ledger.lasts(item, due, due), (order, item)
        later[cut_id] += order["meat"]


def audit_dates(plan, ledger):
    """No meat may be used while older meat of its cut, which would have done, is unsold."""

    def older(used, first_day, last_day):
        def turn(item):
            return item["use_by"], "lot" not in item["from"]

        return [item for item in ledger.unsold(used["cut_id"], first_day, last_day) if turn(item) < turn(used)]

    for order in plan["orders"]:
        unit, due = order["unit"], order["hand_over_on"]
        excess = sum(each[unit] for each in order["meat"]) - order["quantity"]
        for each in order["meat"]:
            instead = sum(item[unit] for item in older(each, due, due))
            assert instead == 0 or excess + instead < each[unit] // count(each), (order, each)

    for step in plan["cutting_list"]:
        source = step["inputs"][-1]
        for item in older(source, step["cut_on"], ledger.last_needed[step["step"]]):
            is_as_heavy = item["grams"] // count(item) >= source["grams"] / count(source)
            assert not (count(item) >= count(source) and is_as_heavy), (step, item)


def audit_sparing(plan, ledger):
    """No step may be there just for meat that the plan has to spare without it."""
    unsold = {key(item): item for item in plan["surplus"]}

    def has_stand_in(step, output):
        unit = "pieces" if output["pieces"] else "grams"
        used = output[unit] - unsold.get(key(output), {unit: 0})[unit]
        return used == 0 or used <= sum(
            item[unit]
            for item in ledger.unsold(output["cut_id"], step["cut_on"], ledger.last_needed[step["step"]])
            if item["grams"] // item[unit] >= output["grams"] / output[unit]
            and step["step"] not in ledger.makers[key(item)]
        )

    for step in plan["cutting_list"]:
        assert not all(has_stand_in(step, each) for each in step["outputs"]), step


def audit_sheet(sheet, plan):
    """It has each step once, and the same meat, in an order that can be worked."""
    steps = {step["step"]: step for step in plan["cutting_list"]}
    assert sorted(number for batch in sheet["batches"] for number in batch["steps"]) == list(steps)
    assert sheet.get("warning") == plan.get("warning")
    assert grams_of(sheet["to_sell"]) == grams_of(plan["surplus"])

    left = collections.Counter()
    for batch in sheet["batches"]:
        planned = [steps[number] for number in batch["steps"]]
        for side in ["inputs", "outputs"]:
            assert grams_of(batch[side]) == sum(grams_of(step[side]) for step in planned), batch
        dates = {each["cut_id"]: each["use_by"] for each in batch["outputs"]}
        assert all(dates[each["cut_id"]] == each["use_by"] for step in planned for each in step["outputs"])
        for each in batch["inputs"]:
            left[key(each)] -= each["grams"]
            assert "batch" not in each["from"] or left[key(each)] >= 0, batch
        left.update({key(each): each["grams"] for each in batch["outputs"]})
        audit_promise(batch)
    print(f"  {len(sheet['batches'])} batches")


def audit_promise(batch):
    """It has no more pieces than its job would be expected to give."""
    job = {unit: sum(each[unit] for each in batch["inputs"]) for unit in ["grams", "pieces"]}
    job.update(id=0, pattern_id=batch["pattern_id"], started_on=batch["cut_on"], use_by=batch["cut_on"])
    expected = {each["cut_id"]: each["pieces"] for each in expected_of(job)}
    assert all(each["pieces"] <= expected[each["cut_id"]] for each in batch["outputs"]), batch


def carry_out(plan):
    """The cutters and the counter have to be able to do just what the plan says."""
    lot_ids = {}

    def taking(item):
        lot_id = item["from"].get("lot") or lot_ids[key(item)]
        return {"lot_id": lot_id, "grams": item["grams"], "pieces": item["pieces"]}

    def finish(job, made, loss_grams):
        outputs = [{field: each[field] for field in ["cut_id", "grams", "pieces"]} for each in made]
        job = call("POST", f"/jobs/{job['id']}/finish", {"outputs": outputs, "loss_grams": loss_grams})
        patterns[job["pattern_id"]]["samples"].append((job, outputs))
        for expected, lot in zip(made, job["outputs"]):
            lot_ids[key(expected)] = lot["id"]

    for job, made in [(job, list(expected_of(job))) for job in under_way]:
        finish(job, made, job["grams"] - sum(each["grams"] for each in made))
    under_way.clear()
    for step in plan["cutting_list"]:
        inputs = list(map(taking, step["inputs"]))
        job = call("POST", "/jobs", {"pattern_id": step["pattern_id"], "inputs": inputs})
        finish(job, step["outputs"], step["loss_grams"])
    for order in plan["orders"]:
        if order["meat"]:
            call("POST", f"/orders/{order['order_id']}/fill", {"from": list(map(taking, order["meat"]))})

    left = sum(lot["left_grams"] for lot in all_lots())
    assert left == sum(item["grams"] for item in plan["surplus"] + plan["expired"])


def largest_job():
    tub = {**line("lamb trim", 50_000), "use_by": day(3)}
    inputs = [{"lot_id": call("POST", "/lots", tub)["id"], "grams": 50_000} for _ in range(200)]
    job = timed("start a job of 200 lots", "POST", "/jobs", {"inputs": inputs})
    outcome = {"outputs": [line("lamb mince", 50_000)] * 200, "loss_grams": 0}
    timed("finish it as 200 lots", "POST", f"/jobs/{job['id']}/finish", outcome)


def largest_pool():
    """A piece takes 200 lots and ten tonnes, which is all that a job can."""
    add_cut("ox trim", "trim")
    add_cut("ox haggis", "cut")
    add_pattern("ox haggis", line("ox trim", 10_000_000), line("ox haggis", 9_000_000, 1))
    for _ in range(401):
        call("POST", "/lots", {**line("ox trim", 50_000), "use_by": day(3)})
    order = {"customer": "A giant", "cut_id": cuts["ox haggis"]["id"], "unit": "pieces", "quantity": 3}
    call("POST", "/orders", {**order, "due": day(0)})

    sheet = timed("a sheet with two pools of 200 lots", "GET", "/sheet")
    jobs = [batch["job"] for batch in sheet["batches"] if batch["pattern"] == "ox haggis"]
    assert [(len(job["inputs"]), grams_of(job["inputs"])) for job in jobs] == [(200, 10_000_000)] * 2
    for job in reversed(jobs):
        call("POST", "/jobs", job)


def largest_correction(job_count):
    """One tub's date has to reach a line of the largest jobs, each made from all of the last."""
    tub = call("POST", "/lots", {**line("lamb trim", 10_000_000), "use_by": day(9)})
    lots, jobs = [tub], []
    for _ in range(job_count):
        inputs = [{"lot_id": lot["id"], "grams": lot["grams"]} for lot in lots]
        jobs.append(call("POST", "/jobs", {"inputs": inputs})["id"])
        outcome = {"outputs": [line("lamb trim", 50_000)] * 200, "loss_grams": 0}
        lots = call("POST", f"/jobs/{jobs[-1]}/finish", outcome)["outputs"]

    before = [call("GET", f"/jobs/{job}")["outputs"] for job in jobs]
    timed(f"correct {200 * job_count + 1} lots", "PATCH", f"/lots/{tub['id']}", {"use_by": day(2)})
    for job, made in zip(jobs, before):
        assert call("GET", f"/jobs/{job}")["outputs"] == [{**lot, "use_by": day(2)} for lot in made]


def wait_until_up():
    for _ in range(300):
        try:
            return call("GET", "/cuts")
        except ConnectionError:
            time.sleep(0.1)
    sys.exit("the server didn't start")


server = subprocess.Popen([os.environ["PROGRAM"]], env={**os.environ, "ADMIN_TOKEN": TOKEN})
try:
    wait_until_up()
    for animal in ["lamb", "goat", "pork"]:
        set_up(animal)

    add_business(100, carcass_count=20)
    start_jobs(15)
    plan = timed("plan 100 orders", "GET", "/plan")
    audit(plan)
    carry_out(plan)

    orders = int(sys.argv[1]) if len(sys.argv) > 1 else 2000
    add_business(orders, carcass_count=orders // 100)
    start_jobs(orders // 20)
    plan = timed(f"plan {orders} orders with too few carcasses", "GET", "/plan")
    assert audit(plan, may_stop_looking=orders > 2000) > orders // 20

    add_business(0, carcass_count=orders // 5)
    plan = timed(f"plan {orders} orders", "GET", "/plan")
    audit(plan)
    audit_sheet(timed("its sheet", "GET", "/sheet"), plan)
    largest_job()
    largest_pool()
    largest_correction(job_count=10)
finally:
    server.terminate()
    server.wait()
