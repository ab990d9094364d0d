#!/usr/bin/env python3
"""Checks a roll call of about 1,000 shelters, some of them weak, with and without bundles."""
import fields
from rollcall import call_roll

field = fields.grid_with_weak_radios(16)
weak = {shelter["name"] for shelter in field["shelters"] if shelter["battery"] < 20}


def relayed(*options):
    run = call_roll(field, "--log", *options)
    assert run.exit_code == 0
    reached = [row.name for row in run.report().reached]
    assert reached == [shelter["name"] for shelter in field["shelters"]], "each shelter is listed once"

    sends = [sent for sent in run.log() if sent.action.startswith("relays ")]
    assert not weak & {sent.speaker for sent in sends}, "a weak radio relayed"
    return sends


plain = relayed()
assert len(plain) > 3 * len({sent.slot for sent in plain}), "too few relays worked at once"

bundled = relayed("--bundle", 8)
assert max(len(sent.action.split(", ")) for sent in bundled) == 8
assert len(bundled) < len(plain), "bundles saved no sends"
