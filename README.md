# Boxes Around the Apples

An HTTP service in which labelers outline apples in tiles of photographs, and reviewers settle what they disagree about.

    stet build
    MANAGER_NAME=meg MANAGER_PASSWORD='a long password' tmp/main
