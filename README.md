# Wireless Microphone Frequency Desk

An HTTP service on Postgres where sound engineers claim wireless microphone frequencies.
SPEC.md describes it, and NOTES.md has the rules that must always hold.
