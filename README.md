# Uploads Caught by the Deadline

An HTTP filing box that lets uploads already under way finish after closing.
