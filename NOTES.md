# Notes

## Open questions about the spec
- **What becomes of an edit made on a read-only device?** The spec says that such a device can't make changes, and also that both versions survive. Here its work stays on that device and goes nowhere else. If it's in the way of a stored file, it's moved to a conflict copy.
- **Do `Readme` and `README` name one file?** Here they're two, since paths are compared byte for byte. A device whose disk can't hold both can't carry out a plan that has both, until one is renamed elsewhere.
- **Are empty folders synced?** A listing has sizes and checksums, so here it has only files. A folder exists as long as a file is in it.

## Rules that must always hold
1. When two devices change a file differently, I keep both versions.
2. My edit is never lost to a deletion, even a deletion of the folder around it.
3. Once my device has carried out a plan, it has the stored files, and its next plan is empty unless something else changed.
4. A read-only device never changes the stored files.
5. A sync that's cut off, repeated or overtaken by another device's loses none of my work.
6. The bytes that I download are the bytes that the checksum names.
7. Nobody but me and the devices that I've enrolled can see or change my folder.
