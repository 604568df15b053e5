QlBNAQABBWNhbGxzAgRob3VyBmNoYXJnZVABAQAAAQIBAAAAABgFBRcCAggBAwQABQIABAIEAQEAAQUBAAABAQAAAg4mAwACAAIACgACAgACAB4ABAIAAgAKAAEACAYGBwABAgMDEAQCIAMEEAIFCAIGCgEBAAABDbXkjw==
DXxERERERERERERERERERERERERERERERERERERERERERERERERERERERERERERERERExGAwGAwGg8FgMBgMBoPBYDAYDAaDwWAwGAwGg8FgMBgMBoPBYDAYDAaDwWAwGAwGg8FgMBgMBoPBYDAYDAaDwWAwGAwGg8FgMBgMBoPBYDAYDAaDwWAwGABFCXI7
DXxEREREREREREREREREREREREREREREREREREREREREREREREREREREREREREREREREBA0751k=
