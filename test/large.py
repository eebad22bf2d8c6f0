#!/usr/bin/env python3
# Runs the built program, $PROGRAM, on large manifests, and checks each plan against the spec's rules.
import json
import os
import random
import subprocess


def run(manifest, previous=None, timeout=None):
    command = [os.environ["PROGRAM"]]
    if previous:
        with open("previous.json", "w") as file:
            json.dump(previous, file)
        command += ["--previous", "previous.json"]
    encoded = json.dumps(manifest).encode()
    done = subprocess.run(command, input=encoded, stdout=subprocess.PIPE, check=True, timeout=timeout)
    return json.loads(done.stdout)


def large_app(feature_count, component_count, team_count):
    """Half of the components are libraries, and the limit has room for half of all the bytes."""
    rng = random.Random(1)
    components = [
        {
            "name": f"c{at}",
            "size": rng.randint(1_000, 200_000),
            "needs": [f"c{rng.randrange(min(at, component_count // 2))}" for _ in range(min(at, 3))],
        }
        for at in range(component_count)
    ]
    features = [
        {
            "name": f"f{at}",
            "team": f"t{rng.randrange(team_count)}",
            "priority": rng.randint(1, 100),
            "needs": [f"c{rng.randrange(component_count)}" for _ in range(4)],
        }
        for at in range(feature_count)
    ]
    limit = sum(component["size"] for component in components) // 2
    weights = [rng.randint(1, 20) for _ in range(team_count)]
    teams = [
        {"name": f"t{at}", "allowance": limit * weight // sum(weights)}
        for at, weight in enumerate(weights)
    ]
    return {"limit": limit, "teams": teams, "components": components, "features": features}


def crowded_app(feature_count):
    """Every team fills its allowance, and the smallest does so early in the plan. Once sizes grow, no
    start stands until it's cut back to there, so there are thousands of long tries."""
    rng = random.Random(1)
    teams = [{"name": f"t{at}", "allowance": 20_000_000 * weight} for at, weight in enumerate([1, 6, 6])]
    components = [{"name": f"c{at}", "size": rng.randint(1_000, 200_000)} for at in range(feature_count)]
    components += [{"name": f"lib{at}", "size": rng.randint(1_000, 200_000)} for at in range(100)]
    features = [
        {
            "name": f"f{at}",
            "team": rng.choice(teams)["name"],
            "priority": rng.randint(1, 100),
            "needs": [f"c{at}", f"lib{rng.randrange(100)}"],
        }
        for at in range(feature_count)
    ]
    limit = sum(team["allowance"] for team in teams)
    return {"limit": limit, "teams": teams, "components": components, "features": features}


def engine_app(feature_count, seed):
    """Ten teams have uneven allowances, and every feature needs an engine that takes half of the limit."""
    rng = random.Random(seed)
    own = [{"name": f"c{at}", "size": rng.randint(1_000, 200_000)} for at in range(feature_count)]
    engine = sum(component["size"] for component in own) // 2
    weights = [rng.randint(1, 20) for _ in range(10)]
    teams = [
        {"name": f"t{at}", "allowance": 2 * engine * weight // sum(weights)}
        for at, weight in enumerate(weights)
    ]
    features = [
        {
            "name": f"f{at}",
            "team": f"t{rng.randrange(10)}",
            "priority": rng.randint(1, 100),
            "needs": ["engine", f"c{at}"],
        }
        for at in range(feature_count)
    ]
    components = [{"name": "engine", "size": engine}] + own
    return {"limit": 2 * engine, "teams": teams, "components": components, "features": features}


def shrinking_group(team_count):
    """Each team has one feature, which needs the engine. However many are left in the group, the
    poorest can't quite afford its share, so they're left out one at a time."""
    engine = 10**12
    teams = [{"name": f"t{at}", "allowance": engine // (at + 1) - 1} for at in range(team_count)]
    return {
        "limit": sum(team["allowance"] for team in teams),
        "teams": teams,
        "components": [{"name": "engine", "size": engine}],
        "features": [
            {"name": team["name"], "team": team["name"], "priority": 1, "needs": ["engine"]} for team in teams
        ],
    }


def long_chain(length):
    """One feature needs a cycle of components that's too long to follow by recursion."""
    return {
        "limit": length,
        "teams": [{"name": "app", "allowance": length}],
        "components": [
            {"name": f"c{at}", "size": 1, "needs": [f"c{(at + 1) % length}"]} for at in range(length)
        ],
        "features": [{"name": "all", "team": "app", "priority": 1, "needs": ["c0"]}],
    }


def resized(manifest, low, high):
    """Multiplies each component's size by its own factor, from `low` to `high`."""
    rng = random.Random(2)
    components = [
        {**component, "size": round(component["size"] * rng.uniform(low, high))}
        for component in manifest["components"]
    ]
    return {**manifest, "components": components}


def renamed(manifest):
    """Gives every feature a new name, after 40 others that it never shipped under."""
    features = []
    for feature in manifest["features"]:
        name = feature["name"]
        formerly = [f"{name}.{at}" for at in range(40)] + [name]
        features.append({**feature, "name": f"new {name}", "formerly": formerly})
    return {**manifest, "features": features}


def with_first(manifest, sizes):
    """Lists a feature of each of these sizes before the others."""
    components = [{"name": f"first{at}", "size": size} for at, size in enumerate(sizes)]
    features = [
        {"name": each["name"], "team": "t0", "priority": 1, "needs": [each["name"]]} for each in components
    ]
    return {
        **manifest,
        "components": manifest["components"] + components,
        "features": features + manifest["features"],
    }


def check(manifest, plan):
    components = {component["name"]: component for component in manifest["components"]}
    features = {feature["name"]: feature for feature in manifest["features"]}

    def all_needed(feature):
        found, queue = set(), list(feature["needs"])
        while queue:
            name = queue.pop()
            if name not in found:
                found.add(name)
                queue += components[name].get("needs", [])
        return found

    payers = {}
    for name in plan["included"]:
        for need in all_needed(features[name]):
            payers.setdefault(need, set()).add(features[name]["team"])

    assert sorted(plan["components"]) == sorted(payers)
    assert plan["size"] == sum(components[name]["size"] for name in payers) <= manifest["limit"]
    assert plan["size"] == sum(team["charge"] for team in plan["teams"])

    spare = {team["name"]: team["allowance"] - team["charge"] for team in plan["teams"]}
    for deferred in plan["deferred"]:
        team = deferred["team"]
        added_charge = sum(
            components[need]["size"] // (len(payers.get(need, ())) + 1)
            for need in all_needed(features[deferred["name"]])
            if team not in payers.get(need, ())
        )
        assert added_charge > spare[team], deferred

    spare[None] = manifest["limit"] - sum(team["allowance"] for team in manifest["teams"])
    for loan in plan["loans"]:
        spare[loan["lender"]] -= loan["bytes"]
        spare[loan["borrower"]] += loan["bytes"]
    assert min(spare.values()) >= 0


def checked_run(manifest, previous=None, timeout=None):
    plan = run(manifest, previous, timeout)
    check(manifest, plan)
    return plan


NO_CHANGES = {"added": [], "dropped": [], "removed": []}


def expect_own_plan_is_kept(app, plan):
    assert run(app, plan) == {**plan, "changes": NO_CHANGES}


def expect_renaming_changes_only_names(app, plan):
    assert run(renamed(app), plan) == {
        **plan,
        "included": [f"new {name}" for name in plan["included"]],
        "deferred": [{**each, "name": f"new {each['name']}"} for each in plan["deferred"]],
        "changes": NO_CHANGES,
    }


def expect_resizing_keeps_the_first_features(app, plan):
    for moved in resized(app, 0.98, 1.02), resized(app, 1.02, 1.02):
        assert checked_run(moved, plan)["included"][:1_500] == plan["included"][:1_500]


def expect_overgrown_feature_costs_no_other_its_place(app, shipped):
    """The first feature is now larger than the limit, so it's the only one that's dropped."""
    plan = run(with_first(app, [app["limit"] + 1]), {"included": ["first0"] + shipped})
    assert plan["included"][: len(shipped)] == shipped
    assert plan["changes"]["dropped"] == ["first0"]


def expect_whole_start_is_taken_off(app, fresh_plan):
    """The first two features are over the limit together, so no start that has both can stand."""
    grown = with_first(app, [app["limit"] // 2 + 1] * 2)
    everything = {"included": [feature["name"] for feature in grown["features"]]}
    assert run(grown, everything)["included"] == fresh_plan["included"]


def test_large_app_from_release_to_release():
    app = large_app(5_000, 20_000, 100)
    plan = checked_run(app)
    assert plan["loans"] and plan["deferred"]
    expect_own_plan_is_kept(app, plan)
    expect_renaming_changes_only_names(app, plan)
    expect_resizing_keeps_the_first_features(app, plan)


def test_long_starts_that_do_not_stand():
    app = crowded_app(5_000)
    plan = run(app)
    next_plan = checked_run(resized(app, 1, 1.02), plan)
    assert 0 < len(next_plan["changes"]["dropped"]) < 100
    expect_overgrown_feature_costs_no_other_its_place(app, next_plan["included"])
    expect_whole_start_is_taken_off(app, plan)


def test_long_chain_of_needs():
    assert checked_run(long_chain(200_000))["included"] == ["all"]


def test_engine_apps_are_quick_and_lenders_ship():
    plans = {seed: checked_run(engine_app(1_000, seed), timeout=10) for seed in range(1, 41)}
    assert (len(plans[14]["included"]), plans[14]["size"]) == (609, 97_943_347)
    assert [team["name"] for team in plans[14]["teams"] if team["charge"] == 0] == ["t9"]
    assert (len(plans[19]["included"]), plans[19]["size"]) == (565, 100_004_839)


def test_group_that_shrinks_one_at_a_time_is_quick():
    assert not checked_run(shrinking_group(3_000), timeout=10)["deferred"]


if __name__ == "__main__":
    test_large_app_from_release_to_release()
    test_long_starts_that_do_not_stand()
    test_long_chain_of_needs()
    test_engine_apps_are_quick_and_lenders_ship()
    test_group_that_shrinks_one_at_a_time_is_quick()
