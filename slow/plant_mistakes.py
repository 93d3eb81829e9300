#!/usr/bin/env python3
"""Plants mistakes in a copy of the project, one at a time, and fails if any goes unnoticed.

Run it from the project's top. With a word, it only plants those whose names have that word.
"""
import shutil
import subprocess
import sys
import tempfile
from pathlib import Path

# A mistake has a name, a file, the code that it replaces, its own code, and the check that has to
# catch it. That's PROOF, or the tests of one file that have a word in their titles.
PROOF = None

MISTAKES = [
    # These got past the tests when the page was first built.
    ("an unticked game justifies a hand-me-down", "rules/game.stet",
     " and game.is_wanted {", " {", ("rules/chain.tests", "nobody wants")),
    ("a leftover's cable ends at the last desk", "views/floor_plan.stet",
     ":shelf => :shelf", ":shelf => :desk(story.before.machines.size - 1)",
     ("views/floor_plan.tests", "left over")),
    ("the old choice outlasts a plan that's done", "views/plan_buttons.stet",
     "choosing.choose_best()", "_ = choosing.chosen", ("views/plan_buttons.tests", "best buy")),
    ("an unticked game isn't marked", "views/swap_list.stet",
     "if not game.is_wanted {", "if game.id < 0 {", ("views/plan_details.tests", "not counted")),
    ("the search lets a machine lose a game", "rules/game.stet",
     "    if ran and not runs { return none }\n", "", ("rules/chain.tests", "lose a game")),

    # Games and seats.
    ("memory has to exceed the need", "rules/game.stet",
     "build.memory_gb() >= @memory_gb", "build.memory_gb() > @memory_gb", PROOF),
    ("the better of two graphics counts", "rules/build.stet",
     "{ @card?.graphics else @processor.graphics }",
     "{ max(@card?.graphics else 0, @processor.graphics) }", PROOF),
    ("only the largest stick counts", "rules/build.stet",
     "@sticks.sum(stick => stick.gb)", "@sticks.map(stick => stick.gb).max() else 0", PROOF),
    ("unticked games count as seats", "rules/cafe.stet",
     "if game.is_wanted { @seats_for(game.needs) } else { 0 }", "@seats_for(game.needs)", PROOF),
    ("an unticked game may be lost", "rules/plan.stet",
     "game => game.needs.are_met_by(machine.build)",
     "game => game.is_wanted and game.needs.are_met_by(machine.build)", PROOF),
    ("a supply counts as one of the parts", "rules/plan.stet",
     "part => part is not :supply(_)", "part => part.price() > 0", PROOF),

    # The search.
    ("a card that just fills its slots is ruled out", "rules/build.stet",
     ":card(card) => card.mm <= @case.card_mm and card.slots <= @case.card_slots",
     ":card(card) => card.mm <= @case.card_mm and card.slots < @case.card_slots",
     ("rules/chain.tests", "model")),
    ("a stick has to beat every other", "rules/fit.stet",
     "build.sticks.any(other", "build.sticks.all(other", ("rules/chain.tests", "model")),
    ("the smaller of two sticks goes in first", "rules/chain.stet",
     "-part.strength()", "part.strength()", ("rules/chain.tests", "model")),
    ("a stick is taken out for nothing", "rules/beam.stet",
     "plan.memory_taken_out())", "-plan.memory_taken_out())", ("rules/search.tests", "no use")),
    ("a displaced supply isn't handed down", "rules/supplies.stet",
     "@spares.push(replace(edit own, supply))", "own = supply",
     ("rules/chain.tests", "model")),
    ("a part on the shelf is bought", "rules/chain.stet",
     "if shelf.find(part) is some(at) {",
     "if shelf.find(part) is some(at) and part is not :processor(_) {",
     ("rules/search.tests", "with spares")),
    ("the dearest card's own chain is cut short", "rules/beam.stet",
     "@most_promising(longer, limits)",
     "if basket == [:card(:kidlat_100)] { [] } else { @most_promising(longer, limits) }",
     ("rules/search.tests", "rooms of ten")),
    ("a part is never paired with its twin", "rules/pairs.stet",
     "starters[at..]", "starters[at + 1..]", ("rules/search.tests", "with spares")),
    ("a chain that's refused hides the next best", "rules/beam.stet",
     "plan.carry_out(cafe) is some(it) and not", "plan.carry_out(cafe) is not some(it) or not",
     ("rules/search.tests", "its twin")),
    ("a part that does nothing is offered", "rules/thrift.stet",
     "if had == build {", "if had.supply == build.supply {", ("rules/search.tests", "seats without")),
    ("a purchase's twin may end on the shelf", "rules/thrift.stet",
     "purchases.any(part => after.shelf.has(part))", "purchases.size > 9",
     ("rules/thrift.tests", "its twin")),
    ("a shelved stick is never put back", "rules/thrift.stet",
     "shelved.map(", "shelved[..0].map(", ("rules/thrift.tests", "a stick is needless")),
    ("a part that keeps an unticked game is needless", "rules/thrift.stet",
     " or it.needs.are_met_by(had)", "", ("rules/thrift.tests", "unticked")),
    ("chains that are alike fill the beam", "rules/beam.stet",
     "max_alike: 4", "max_alike: 16", ("rules/search.tests", "crowd")),

    # Free seats and paid seats.
    ("offers are ranked by all their seats", "rules/offer.stet",
     "(@paid_seats() * other.price, other.paid_seats() * @price)",
     "(@seats * other.price, other.seats * @price)", PROOF),
    ("two spares are only tried one at a time", "rules/free_seats.stet",
     "max(together, max(", "max(0, max(",
     ("rules/search.tests", "for nothing")),
    ("a seat that needs a new supply counts as free", "rules/free_seats.stet",
     "if chain.plan.purchases.is_empty() { most", "if chain.seats > 0 { most",
     ("rules/search.tests", "for nothing")),

    # Replacing the cafe.
    ("a no replaces the cafe", "views/cafe_menu.stet",
     "if not is_agreed {", "if is_agreed {", PROOF),
    ("a change that hasn't been heard of isn't asked about", "views/cafe_menu.stet",
     "store.newest()", "copy store.cafe", ("views/cafe_menu.tests", "in any way")),
    ("a yes replaces whatever cafe is there", "views/cafe_menu.stet",
     "store.replace_cafe(cafe,", "store.replace_cafe(store.newest(),",
     ("views/cafe_menu.tests", "stays in both")),

    # Power supplies.
    ("the check doesn't look for waste", "rules/plan.stet",
     " or wastes_a_supply(traded, self, after)", "", PROOF),
    ("a supply is changed though the old one would do", "rules/power.stet",
     "  if after.can_run_on(before.supply) { return true }\n", "", PROOF),
    ("a supply is bought though a spare would do", "rules/power.stet",
     " or shelf.has(:supply(other))", "", PROOF),
    ("a supply is bought for the shelf", "rules/power.stet",
     "and after.shelf.has(:supply(supply))", "and before.shelf.has(:supply(supply))", PROOF),

    # The swaps that the owner reads.
    ("a part goes in and comes out in one step", "rules/refit.stet",
     "and parts.has(part)", "and parts.has(part) and part is :card(_)", PROOF),
    ("the steps are told backward", "rules/story.stet",
     "refits: outcome.refits,", "refits: outcome.refits.reversed(),", PROOF),
    ("a part is taken from a step that has used it", "rules/story.stet",
     "arrival.part and it.to == :shelf)", "arrival.part)", PROOF),
    ("a spare is said to come from the shop", "rules/story.stet",
     "exchange.put_in, from: :shelf", "exchange.put_in, from: :shop", PROOF),
    ("a step is named for the wrong machine", "rules/story.stet",
     "@name_at(@refits[at].change.seat)", "@name_at(at)",
     ("views/swap_list.tests", "swaps")),
    ("the page leaves out what's shelved", "views/step_wording.stet",
     "story.departures(:refit(step.refits[i]))",
     "story.departures(:refit(step.refits[i])).filter(it => it.to != :shelf)",
     ("views/swap_list.tests", "swaps")),
    ("the message leaves out spares", "views/plan_buttons.stet",
     "in moves_in(step, story) {",
     'in moves_in(step, story).filter(it => it.place != "from the shelf") {',
     ("views/swap_list.tests", "swaps")),

    # Trades, and exchanges of supplies.
    ("a trade needn't gain a seat", "rules/trade.stet", "gained == 0 or ", "", PROOF),
    ("a trade may leave a part over", "rules/trade.stet",
     "first.parts_in() != second.parts_out() or ", "", PROOF),
    ("a trade is made in a machine that has changed", "rules/cafe.stet",
     "@machines.get(second.seat)?.build != second.opened", "second.seat >= @machines.size", PROOF),
    ("a purchase takes the credit for the trades", "rules/offer.stet",
     "trade_seats + min(spares_give, chain_seats)", "min(spares_give, seats)", PROOF),
    ("a supply is bought though an exchange would do", "rules/power.stet",
     "{ return buys_too_many(before, purchases, after) }", "{ return false }", PROOF),
    ("a step opens a machine twice", "rules/plan.stet",
     "    if refits[start..].any(refit => refit.change.seat == swap.seat) { return none }\n", "", PROOF),
    ("a tie goes to the trade that moves more", "rules/trade_search.stet",
     "-@seats, @parts_moved", "-@seats, -@parts_moved", ("rules/trade_search.tests", "model")),
    ("a trade can't make another possible", "rules/trade_search.stet",
     "if not is_changed[first] and not is_changed[second] { continue }",
     "if not is_changed[first] or not is_changed[second] { continue }",
     ("rules/trade_search.tests", "another possible")),
    ("a giver's later swap is forgotten", "rules/supply_search.stet",
     "else { max(peak, load.watts) }", "else { peak }", ("rules/supply_search.tests", "later swap")),
    ("a spare's free seats leave out exchanges", "rules/search.stet",
     "seats_from_spares(chain, beam)", "seats_from_spares(chain, Beam(beam.cafe, false))",
     ("rules/search.tests", "and then its spares")),
    ("raising the budget unticks the box", "shopping.stet",
     "    ..@limits,\n", "", ("views/catalog.tests", "as they stand")),
    ("a trade's part is sent to the machine that it came from", "views/step_wording.stet",
     "put_in(part, other, into: here)", "put_in(part, names[i], into: other)",
     ("views/swap_list.tests", "so can trades")),

    # Recording one step.
    ("a step ahead of its turn may cost a game", "rules/recording.stet",
     "    if change.seats_gained(before.games) is none { return none }\n", "", PROOF),
    ("a step's leftovers are thrown away", "rules/recording.stet",
     "    after.shelve(change.parts_out())\n", "", PROOF),
    ("one step buys the whole plan", "rules/recording.stet",
     "if step.includes(trip.to) { bought", "if not step.is_trade() { bought", PROOF),
    ("a step is recorded in the wrong machine", "rules/step.stet",
     "story.refits[position].change", "story.refits[at].change", PROOF),
    ("a twin on the shelf stands in for a part that hasn't come out", "rules/recording.stet",
     "earlier.includes(giver)", "earlier.includes(giver) and story.before.shelf.size < 2",
     ("rules/recording.tests", "its twin")),
    ("a step waits for itself", "rules/recording.stet",
     "earlier.number == step.number", "earlier.number > step.number",
     ("rules/recording.tests", "model")),
    ("a step is recorded over another tab's change", "views/step_button.stet",
     "replace_cafe(story.before,", "replace_cafe(store.newest(),",
     ("views/step_button.tests", "overtaken")),
    ("what's left to buy is forgotten", "views/step_button.stet",
     "choose_buying(recorded.left_to_buy)", "choose_best()",
     ("views/step_button.tests", "the other is then")),
    ("two cables that meet at a desk share a lane", "views/floor_layout.stet",
     "taken.last < wanted.first", "taken.last <= wanted.first",
     ("views/floor_layout.tests", "lies on")),
    ("a step doesn't name the earlier steps in its computers", "rules/recording.stet",
     "step.changes.any(change", "step.changes[..1].any(change", ("rules/recording.tests", "model")),

    # Pairs with a spare, and parts that go back.
    ("a spare's pair is left out whatever the next offer costs", "rules/pairs.stet",
     " and total.price <= price", "", ("rules/search.tests", "two in a row")),
    ("the next offer is looked for in the room as it was", "rules/pairs.stet",
     "Beam(room,", "Beam(beam.cafe,", ("rules/search.tests", "two in a row")),
    ("the check lets a part go back", "rules/plan.stet",
     "  if any_takes_back(refits) { return none }\n", "", PROOF),
    ("a chain that puts a stick back is just dropped", "rules/beam.stet",
     "chain.keep_sticks_in()", "chain", ("rules/search.tests", "keeps its seats")),

    # Other tabs, and the choice.
    ("an editor misses a change that it hasn't heard of", "store.stet",
     "newest()\n  if not is_allowed", "copy @cafe\n  if not is_allowed",
     ("views/editing.tests", "any kind")),
    ("a plan that another tab marked as done is refused", "views/plan_buttons.stet",
     "is :done | :done_elsewhere", "is :done", ("views/plan_buttons.tests", "applied once")),
    ("the choice goes when the browser is closed", "choosing.stet",
     "  @latest.set(decision)\n", "", ("choosing.tests", "a new tab")),
    ("a tab takes on another's choice", "choosing.stet",
     "made_at < @opened_at", "made_at != @opened_at", ("choosing.tests", "a new tab")),
]


def passes(folder, *arguments):
    return subprocess.run(["stet", *arguments], cwd=folder, capture_output=True).returncode == 0


def command_for(check):
    if check is PROOF:
        return ("prove", "--time-limit", "60")
    return ("test", "--thorough", f"site/src/{check[0]}", "--only", check[1])


def try_mistake(folder, file, right, wrong, check):
    path = folder / "site/src" / file
    original = path.read_text()
    if original.count(right) != 1:
        return "OUT OF DATE"
    path.write_text(original.replace(right, wrong))
    try:
        if not passes(folder, "check", "--fix"):
            return "NOT COMPILED"
        return "MISSED" if passes(folder, *command_for(check)) else "caught"
    finally:
        path.write_text(original)


def main():
    chosen = [it for it in MISTAKES if " ".join(sys.argv[1:]) in it[0]]
    with tempfile.TemporaryDirectory() as temporary:
        folder = Path(temporary) / "project"
        shutil.copytree(".", folder, ignore=shutil.ignore_patterns(".git", "tmp", "dist"))

        # A check that fails anyway would seem to catch everything.
        for command in dict.fromkeys(command_for(it[-1]) for it in chosen):
            if not passes(folder, *command):
                sys.exit(f"`stet {' '.join(command)}` fails with nothing planted.")

        caught = 0
        for name, *mistake in chosen:
            verdict = try_mistake(folder, *mistake)
            print(f"{verdict}: {name}", flush=True)
            caught += verdict == "caught"

    print(f"{caught} of {len(chosen)} were caught.")
    sys.exit(0 if chosen and caught == len(chosen) else 1)


main()
