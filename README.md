# Build Artifact Keeper

An HTTP service that stores build outputs, finds the latest complete passing set for a branch, and
explains why each artifact is kept or expired.
