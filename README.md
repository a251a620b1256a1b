# faultslip

Solves which patches of neighboring faults stick or slide after an imposed slip, and how the stress is redistributed. SPEC.md has the brief.
