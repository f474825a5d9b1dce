"""Counts the database's work. Unlike a time, that's the same on any machine, however busy."""
import os
import subprocess
import time

from service import running

ADDRESS = os.environ["DATABASE_URL"]


def sql(statement):
    command = ["psql", "-XAtq", "-c", "set client_min_messages = error", "-c", statement, ADDRESS]
    return subprocess.run(command, check=True, stdout=subprocess.PIPE, text=True).stdout.strip()


def work_so_far():
    """The rows and the blocks that have been read. A session reports its own as it ends."""
    others = """
        select count(*) from pg_stat_activity
        where datname = current_database() and usename = user and pid <> pg_backend_pid()"""
    while sql(others) != "0":
        time.sleep(0.05)

    return int(sql("""
        select (select sum(seq_tup_read) from pg_stat_user_tables)
          + (select sum(idx_tup_read) from pg_stat_user_indexes)
          + (select sum(heap_blks_read + heap_blks_hit + coalesce(idx_blks_read + idx_blks_hit, 0))
            from pg_statio_user_tables)"""))


def work_of(job):
    """Runs a job on a server of its own. No other may be running."""
    before = work_so_far()
    with running() as server:
        job(server)
    return work_so_far() - before


def start_afresh():
    """Empties the database. From then on, its statistics only change at `analyze`."""
    sql("drop schema public cascade; create schema public")
    with running():
        for table in sql("select relname from pg_stat_user_tables").split():
            sql(f"alter table {table} set (autovacuum_enabled = false, toast.autovacuum_enabled = false)")
