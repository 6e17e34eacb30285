# Contract review by sampling

An HTTP service that batches contracts for legal reviewers, and uses a senior's check of a random
sample to accept each batch or send it back.
