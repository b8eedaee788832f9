// After a restore, the store may record blocks that the disk lacks.
