// Where each stop's queue stands: in curved rows, in the widest dry gap between its streets.
import math { tau }
import shading { Vec2, direction, modulo }
import ../rules/city { Stop }
import ../rules/streets
import ./land

const first_row: F32 = 3.3
const spacing: F32 = 0.8

// Streets are kept clear by this much on each side.
const clearance: F32 = 2

// `facing` and `span` are angles around the stop.
pub data Forecourt { stop: Vec2, facing: F32, span: F32 }

const forecourts: List<Forecourt> = Stop.all.map(stop => roomiest_gap(stop))

pub fn at(stop: Stop) -> Forecourt { forecourts[Int(stop)] }

fn roomiest_gap(stop: Stop) -> Forecourt {
  angles = streets.neighbors(stop).map(next => (next.y - stop.y).atan2(next.x - stop.x))
  gaps = angles.map(angle => {
    span = angles.map(other => tau - modulo(angle - other, tau)).min() else tau
    Forecourt { stop: stop.at(), facing: angle + span / 2, span: min(span, 2.4) }
  })

  gaps.max_by(gap => gap.span + min(land.from_shore(gap.toward(9)) - 5, 0))
    else panic("every stop is on a street")
}

pub fn Forecourt.toward(self, distance: F32) -> Vec2 { @stop + direction(@facing) * distance }

// A place for each of a queue's riders, from its head. The queue winds back and forth, and a long
// one presses closer together.
pub fn Forecourt.places(self, count: Int) -> List<Vec2> {
  gap = spacing * (90 / F32(max(count, 90))).pow(0.3)
  var places = List<Vec2>(), radius = first_row, turn = gap
  while places.size < count {
    row_size = max(((@span * radius - 2 * clearance) / gap).to_int_clamped(), 2)
    for k in 0..min(row_size, count - places.size) {
      along = (F32(k) - F32(row_size - 1) / 2) * turn
      places.push(@stop + direction(@facing + along / radius) * radius)
    }

    (radius, turn) = (radius + gap, -turn)
  }

  places
}
