# bootscan

Finds the sections of a boot image, and checks its manifest's tag and anti-rollback counter.
