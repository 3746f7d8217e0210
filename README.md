# Completion Ring Simulator

An HTTP service that simulates submission and completion rings, as SPEC.md describes. So far it
saves a run's setup, at `POST /api/runs`.
