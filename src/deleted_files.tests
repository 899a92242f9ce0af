// Jobs that map files which have been deleted.
import ./layout { Spare }
import ./readings { Reading }
import ./report
import ./testing/builders { follow, gib, reading, region, thread }
import ./testing/random_pages { RandomPages, draw_pages }
import ./testing/server_jobs { server }

test "a node that the job's deleted file has filled had no room, as if that were in /dev/shm" {
  (path, cached) = each(("/dev/shm/a", 0), (`/tmp/a\040(deleted)`, 15))
  numa_maps = [region([0, 16]), "7e00 default file={path} N0=15 kernelpagesize_kB=1048576"]
  spare = [Spare { free: 0, file_cache: cached * gib }, Spare { free: 0, file_cache: 0 }]
  history = follow(server, List.filled_by(2, second => {
    Reading { ..reading(server, second, [thread(1, 0, second * 100)], numa_maps), spare }
  }))

  expect report.of_process(history).contains("Note: memory seems to have had no room")
}

// True if a worker is beside another process's deleted file in a full node's cache.
fn is_crowded_out(job: RandomPages) -> Bool {
  family = job.family()
  family.workers().any(at => {
    history = family.members[at].history
    job.layout.all().any(node => {
      history.settled().spare[node].free * 20 <= job.layout.nodes[node].bytes
        and job.mapped.any(mapped => mapped.any((pid, blocks) => {
          pid != history.job.pid
            and blocks.any(block => block.kind == :scratch and block.sizes[node] > 0)
        }))
    })
  })
}

test "a job gets the same report wherever its deleted files were, apart from their names" {
  set_time_limit(120s)
  worker_count = each<Size>(1, 2)
  for seed in 0..1500 {
    var job = draw_pages(u64(seed), worker_count)
    written = report.of_family(job.family())
    is_judged_alone = is_crowded_out(job)
    for edit mapped in job.mapped {
      for _, edit blocks in mapped {
        for edit block in blocks {
          if block.kind is :scratch | :in_tmpfs { block.kind = :anonymous }
        }
      }
    }

    // A process is judged as if it were watched alone, and then the others' files are just cache.
    expected = report.of_family(job.family())
    if is_judged_alone {
      for heading in ["\nPlacements\n", "\nNext launch\n"] {
        expect written.cut_text(heading).1 == expected.cut_text(heading).1
      }
    } else {
      expect written.replace("/scratch/", "/dev/shm/").replace("/tmp/", "/dev/shm/") == expected
    }
  }
}
