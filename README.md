# Bottles Over the Cattle Grid

A listening puzzle, written in Stet. SPEC.md has the brief.
