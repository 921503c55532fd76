#!/usr/bin/env python3
# A save puts a new file in place of the old one, so the mode, group and ACL have to be carried over.
import errno
import os
import struct
import subprocess
from pathlib import Path

ACCESS, DEFAULT = "system.posix_acl_access", "system.posix_acl_default"
skipped = []


def acl(reader):
    """An ACL as Linux stores it. The owner and group 4321 may write, and one more user may read."""
    nobody = 0xFFFFFFFF
    owner, user, own_group, group, mask, others = 1, 2, 4, 8, 16, 32
    entries = [
        (owner, 6, nobody),
        (user, 4, reader),
        (own_group, 4, nobody),
        (group, 6, 4321),
        (mask, 6, nobody),
        (others, 0, nobody),
    ]
    return struct.pack("<I", 2) + b"".join(struct.pack("<HHI", *entry) for entry in entries)


def new_file(folder):
    Path(folder).mkdir()
    file = Path(folder, "choir.txt")
    file.write_text("title: Ave verum\ncomposer: Bird\nid: a\n")
    return file


def permissions(file):
    stat = file.stat()
    has_acl = ACCESS in os.listxattr(file)
    return oct(stat.st_mode), stat.st_uid, stat.st_gid, has_acl and os.getxattr(file, ACCESS)


def expect_save_keeps_permissions(file, while_editing="true"):
    """The file ends up with the permissions that it had as the editor exited."""
    os.link(file, "replaced")
    env = {"PATH": os.environ["PATH"], "HOME": os.path.abspath("home")}
    env["EDITOR"] = f"{while_editing} && sed -i s/Bird/Byrd/"
    command = [os.environ["PROGRAM"], file]
    subprocess.run(command, env=env, stdin=subprocess.DEVNULL, umask=0o077, check=True)

    replaced = Path("replaced")
    assert "Byrd" in file.read_text() and "Bird" in replaced.read_text()
    assert permissions(file) == permissions(replaced), (permissions(file), permissions(replaced))
    replaced.unlink()


def the_mode_is_kept_even_if_it_was_changed_during_the_edit():
    file = new_file("mode")
    file.chmod(0o600)
    expect_save_keeps_permissions(file, f"chmod 664 {file}")
    assert file.stat().st_mode & 0o777 == 0o664


def the_group_is_kept():
    # Root may give a file to any group, and anyone else only to one of their own.
    groups = [4321] if os.geteuid() == 0 else sorted(set(os.getgroups()) - {os.getegid()})
    if not groups:
        return skipped.append("this user has only one group")
    file = new_file("group")
    os.chown(file, -1, groups[0])
    file.chmod(0o660)
    expect_save_keeps_permissions(file)
    assert file.stat().st_gid == groups[0]


def the_acl_is_kept_and_the_folder_adds_none():
    with_acl, without_acl = new_file("with_acl"), new_file("without_acl")
    try:
        os.setxattr(with_acl, ACCESS, acl(reader=1234))
    except OSError as error:
        if error.errno != errno.ENOTSUP:
            raise
        return skipped.append("this file system has no ACLs")

    for file in with_acl, without_acl:
        # A new file in this folder would let in a user whom the repertoire keeps out.
        os.setxattr(file.parent, DEFAULT, acl(reader=5678))
        expect_save_keeps_permissions(file)
    assert os.getxattr(with_acl, ACCESS) == acl(reader=1234)
    assert ACCESS not in os.listxattr(without_acl)


the_mode_is_kept_even_if_it_was_changed_during_the_edit()
the_group_is_kept()
the_acl_is_kept_and_the_folder_adds_none()
if skipped:
    Path(os.environ["SKIP_FILE"]).write_text(", and ".join(skipped))
