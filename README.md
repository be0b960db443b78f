# Thin Link Subscription Merger

A broker that merges scientists' subscriptions into one reporting plan that a submersible's acoustic
link can afford, and fans the readings back out. SPEC.md has the brief, and NOTES.md the rules.
