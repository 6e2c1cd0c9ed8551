# runonce

Applies a folder's change scripts once in each environment.
