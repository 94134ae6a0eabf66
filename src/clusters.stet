// Tells which waves are too close in frequency to be judged apart.
import ./survey { cell_width }
import ./wave { Wave, gap_between }

// Returns the waves in groups whose spectral lines overlap, with the most energy first.
pub fn clusters_of(waves: [Wave], length: Size) -> List<List<Wave>> {
  var clusters = List<List<Wave>>()
  for wave in waves {
    var joined: List<Wave> = [wave]
    for index in reverse 0..clusters.size {
      if clusters[index].any(other => overlap(wave, other, length)) {
        joined.append(clusters.remove(index))
      }
    }

    clusters.push(joined)
  }

  clusters.sorted_by(cluster => -cluster.sum(wave => wave.energy(length)))
}

pub fn overlap(a: Wave, b: Wave, length: Size) -> Bool {
  gap_between(a, b) < 2.0 * cell_width((a.pole.decay + b.pole.decay) / 2.0, length)
}

// Whether it overlaps none of the waves but itself.
pub fn is_lone(wave: Wave, waves: [Wave], length: Size) -> Bool {
  waves.count(other => overlap(wave, other, length)) == 1
}
