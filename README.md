# triage

Labels failed tests with their known issues, and groups the rest by the output lines they share.
