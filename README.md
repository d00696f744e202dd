# Retainer Hour Claims

Shares virtual assistants' weekly hours among clients with prepaid retainers. SPEC.md has the brief,
and NOTES.md the rules.
